.swatch { margin-right: 0.2rem; vertical-align: -1px }
section :global(td) { height: auto; padding-block: 0.35rem }
section :global(:is(th, td)) { padding-inline: 0.4rem }

/* Edit stays in reach when the table has to scroll sideways. */
section :global(tr > :last-child) {
  position: sticky;
  right: 0;
  background: var(--row-background, var(--background));
  box-shadow: 1rem 0 var(--row-background, var(--background));
}
