.periods { height: 1.8rem }

.period {
  --fill: light-dark(#edf0f6, #222a38);
  container-type: inline-size;
  display: grid;
  place-items: center;
  margin-block: 2px;
  overflow: hidden;
  font-size: 0.72rem;
  font-variant-numeric: tabular-nums;
  white-space: nowrap;
}
.short { --fill: #c1212b; color: white; font-weight: 700 }

/* The box is a layer of its own, so that a clash can lie between it and its figure. */
.period::before { content: ""; position: absolute; inset: 0 min(2px, 10%) 0 0; border-radius: 4px; background: var(--fill) }
.figure { z-index: 1; padding-inline: 2px; border-radius: 3px; background: var(--fill); line-height: 1.1 }

.working { margin-bottom: 2px; border-bottom: 4px solid var(--paint) }

@container (width < 2.2rem) {
  .figure { opacity: 0 }
}
