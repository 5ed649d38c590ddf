/* This is the width of the headings at the left of every timeline. */
.app { --gutter: 5.75rem }

/* During a stroke, the browser mustn't scroll to keep something else in its place. */
.held { overflow-anchor: none }

main, aside { display: grid; grid-template-columns: minmax(0, 1fr); align-items: start; gap: 1rem }
main { max-width: 110rem; margin-inline: auto; padding: 1rem }

@media (width >= 62rem) {
  main { grid-template-columns: 23rem minmax(0, 1fr); grid-template-rows: auto auto 1fr }
  aside { grid-area: 1 / 1 / -1 }
}

/* Where there's room, a heading holds a name of 20 letters. */
@media (width >= 80rem) {
  .app { --gutter: 11rem }
}

/* The problems come after every field, or a new one would move a control in the middle of a click. */
@media (width < 62rem) {
  aside { display: contents }
  main :global(#checks), main :global(#windows) { order: 1 }
}

@media (width < 40rem) {
  main { padding: 0.5rem }
}
