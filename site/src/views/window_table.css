.swatch { margin-right: 0.2rem; vertical-align: -1px }
section :global(td) { height: auto; padding-block: 0.35rem }
