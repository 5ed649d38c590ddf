.lane { display: grid; grid-template-columns: var(--gutter) minmax(0, 1fr) }

.heading {
  position: sticky;
  left: 0;
  z-index: 3;
  display: grid;
  align-content: center;
  padding-right: 0.5rem;
  background: var(--card);
  font-size: 0.8rem;
  line-height: 1.15;
}
.heading > :global(*) { overflow: hidden; text-overflow: ellipsis; white-space: nowrap }
.heading :global(small) { color: var(--muted-foreground); font-size: 0.7rem }

.track { position: relative; overflow: clip }
.bar { position: absolute; top: 0; bottom: 0 }

.ruler { height: 1.25rem; color: var(--muted-foreground) }
.ruler .heading, .mark { font-size: 0.7rem }
.mark { position: absolute; inset-block: 0; padding-left: 3px; border-left: 1px solid var(--border) }
