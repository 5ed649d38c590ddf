.periods { height: 1.8rem }

.period {
  container-type: inline-size;
  display: grid;
  place-items: center;
  margin-block: 2px;
  overflow: hidden;
  background: light-dark(#edf0f6, #222a38);
  clip-path: inset(0 min(2px, 10%) 0 0 round 4px);
  font-size: 0.72rem;
  font-variant-numeric: tabular-nums;
  white-space: nowrap;
}
.short { background: #c1212b; color: white; font-weight: 700 }

.working { margin-bottom: 2px; border-bottom: 4px solid var(--paint) }

@container (width < 2.2rem) {
  .figure { opacity: 0 }
}
