.place { width: min(26rem, 100vw - 2rem); max-width: none }
p { margin: 0; overflow-wrap: anywhere }

.entries { display: grid; grid-template-columns: repeat(3, minmax(0, 1fr)); gap: 0.75rem }
.entries label { grid-template-columns: minmax(0, 1fr) }
.entries :is(input, select) { width: 100%; min-width: 0 }
.program { grid-column: 1 / -1 }
select:disabled { color: var(--foreground); opacity: 1 }
