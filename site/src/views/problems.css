ul { display: grid; gap: 0.3rem; margin: 0; padding: 0; outline: none; list-style: none }

li {
  display: grid;
  grid-template-columns: auto minmax(0, 1fr) auto;
  align-items: center;
  gap: 0.6rem;
  min-height: 2.5rem;
  margin: 0;
  padding: 0.3rem 0.35rem 0.3rem 0.75rem;
  border-radius: var(--radius);
  background: var(--lane);
}
li p { color: var(--foreground) }

.fault { background: var(--fault-wash); color: var(--fault) }
.good { background: color-mix(in srgb, var(--good) 12%, transparent); color: var(--good) }
