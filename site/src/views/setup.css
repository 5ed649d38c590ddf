.settings { display: grid; grid-template-columns: 5fr 6fr 4fr 5fr; align-items: end; gap: 0.4rem }
.settings label { color: var(--muted-foreground); font-size: 0.8rem; line-height: 1.2 }
.settings :global(input) { font-size: 1rem }
.programs { display: grid; gap: 0.35rem }

.program {
  display: grid;
  grid-template-columns: 0.9rem minmax(0, 1fr) repeat(3, 3.1rem) 1.5rem;
  align-items: center;
  gap: 0.3rem;
}

:is(.settings, .program) :global(input) { width: 100%; min-width: 0; padding-inline: 0.4rem }

/* A time is longer than its ticks, so while one is typed, its field grows over the one before. */
@supports (field-sizing: content) {
  .program :global(input + input:focus) {
    field-sizing: content;
    justify-self: end;
    width: auto;
    min-width: 100%;
    max-width: 6rem;
    background: var(--card);
  }
}
