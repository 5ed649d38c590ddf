.periods { height: 1.8rem }

.period {
  --fill: light-dark(#edf0f6, #222a38);
  display: flex;
  flex-wrap: wrap;
  align-items: center;
  justify-content: center;
  margin-block: 2px;
  overflow: clip;
  font-size: 0.72rem;
  font-variant-numeric: tabular-nums;
  white-space: nowrap;
}
.short { --fill: #c1212b; color: white; font-weight: 700 }

/* The box is a layer of its own, so that a clash can lie between it and its figure. */
.period::before { content: ""; position: absolute; inset: 0 min(2px, 10%) 0 0; border-radius: 4px; background: var(--fill) }
.figure { z-index: 1; margin-right: 2px; padding-inline: 2px; border-radius: 3px; background: var(--fill); line-height: 1.1 }

/* This fills the first line's height, so a figure that doesn't fit beside it wraps out of sight. */
.period::after { content: ""; order: -1; width: 1px; height: 100% }

.working { margin-bottom: 2px; border-bottom: 4px solid var(--paint) }
