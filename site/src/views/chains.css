.chain { display: grid; grid-template-columns: minmax(0, 1fr); gap: 1rem; margin: 0; padding: 0 }

/* The tabs wrap, so that a chain that fails is never out of sight. */
#chains :global([role="tablist"]) { flex-wrap: wrap; row-gap: 0 }
#chains :global([role="tab"]) { max-width: 100% }

.tab-label { display: flex; align-items: center; gap: 0.4rem; min-width: 0 }
.tab-label :global(svg) { flex: none; color: var(--good) }
.tab-label.fault :global(svg) { color: var(--fault) }

.alert { overflow-wrap: anywhere }

.figures { display: flex; flex-wrap: wrap; gap: 0.5rem 3rem; margin: 0 }
.figures > div { display: block }
.figures dd { margin: 0; color: var(--muted-foreground) }
.figures strong { margin-right: 0.2rem; color: var(--foreground); font-size: 1.6rem }
