.fields, .route { display: flex; flex-wrap: wrap; align-items: center; gap: 0.6rem }

.fields { align-items: end }
.route { padding-bottom: 1rem; border-bottom: 1px solid var(--border) }
.fields label { font-size: 0.8rem }
.fields :global(input) { width: 100%; min-width: 0 }
.name { flex: 1 1 8rem; max-width: 15rem }
.limit { width: 6.5rem }

.step { display: flex; align-items: center; gap: 0.4rem; min-width: 0 }
.route :global(.steps), .route :global(.steps > li) { min-width: 0; max-width: 100% }
