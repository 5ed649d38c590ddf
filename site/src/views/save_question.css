.question { width: min(33rem, 100vw - 2rem); max-width: none }
h2, p { margin: 0; overflow-wrap: anywhere }
