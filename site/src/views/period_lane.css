.periods { height: 1.8rem }

.period {
  container-type: inline-size;
  display: grid;
  place-items: center;
  margin-block: 2px;
  overflow: hidden;
  background: color-mix(in srgb, var(--paint) 22%, transparent);
  clip-path: inset(0 min(2px, 10%) 0 0 round 4px);
  font-size: 0.72rem;
  font-variant-numeric: tabular-nums;
  white-space: nowrap;
}
.fill { position: absolute; inset: auto auto 0 0; height: 3px; background: var(--paint) }

.short { background: var(--fault-wash); color: var(--fault); font-weight: 700; box-shadow: inset 0 1px var(--fault) }
.short .fill { background: var(--fault) }

@container (width < 2.2rem) {
  .figure { opacity: 0 }
}
