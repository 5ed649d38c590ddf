/* This is the width of the headings at the left of every timeline. */
.app { --gutter: 6.25rem }

main { max-width: 110rem; margin-inline: auto; padding: 1rem }
