.help { width: min(52rem, 100vw - 2rem); max-width: none }
.parts { display: grid; align-items: start; gap: 1rem 2.5rem }

@media (width >= 46rem) {
  .parts { grid-template-columns: 3fr 2fr }
}
