.toolbox { display: flex; flex-wrap: wrap; gap: 0.4rem }
button { max-width: 100% }

button[aria-pressed="true"] {
  border-color: var(--foreground);
  background: var(--paint, #d5dbe6);
  box-shadow: 0 0 0 1px var(--foreground);
  color: var(--ink-on-paint);
}
button[aria-pressed="true"] .swatch { box-shadow: inset 0 0 0 1px var(--ink-on-paint) }
