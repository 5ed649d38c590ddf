ul { display: grid; gap: 0.3rem; margin: 0; padding: 0; outline: none; list-style: none }

li {
  display: grid;
  grid-template-columns: auto minmax(0, 1fr);
  gap: 0.1rem 0.6rem;
  margin: 0;
  padding: 0.5rem 0.75rem;
  border-radius: var(--radius);
  background: var(--lane);
}
li p { color: var(--foreground); line-height: 1.35; overflow-wrap: anywhere }
li :global(svg) { margin-top: 0.1rem }
li button { grid-column: 2; justify-self: start }

.fault { background: var(--fault-wash); color: var(--fault) }
.good { background: color-mix(in srgb, var(--good) 12%, transparent); color: var(--good) }
