.swatch { margin-right: 0.2rem; vertical-align: -1px }
section :global(td) { height: auto; padding-block: 0.35rem }
section :global(:is(th, td)) { padding-inline: 0.4rem }

/* Edit stays in reach when the table has to scroll sideways. */
section :global(tr > :last-child) {
  position: sticky;
  right: 0;
  background: var(--row-background, var(--background));
  box-shadow: 1rem 0 var(--row-background, var(--background));
}

/* A program gets the room that the core, the start and Edit leave, so that Edit covers none of them. */
section { container-type: inline-size }
.owner {
  --room: calc(100cqw - 12.25rem);
  width: max-content;
  max-width: var(--room);
  white-space: normal;
  overflow-wrap: anywhere;
}
.badge { height: auto; white-space: normal }

/* On a phone it takes all of that room, or Edit would cover just a part of each length. */
@container (width < 26rem) {
  .owner { width: var(--room) }
}
