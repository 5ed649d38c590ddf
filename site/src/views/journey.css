#journey { isolation: isolate }
.hops { position: relative; padding-top: 1.2rem }

.cycles { position: absolute; inset: 0 0 0 var(--gutter) }
.cycle {
  padding: 2px 4px;
  overflow: hidden;
  background: var(--lane);
  color: var(--muted-foreground);
  font-size: 0.7rem;
  white-space: nowrap;
}
.cycle + .cycle { border-left: 2px solid var(--muted-foreground) }

.hop { height: 2.2rem }
.run, .other-run { margin-block: 0.45rem; border-radius: 4px; background: var(--paint) }
.run { min-width: 2px; box-shadow: inset 0 0 0 1px var(--paint-edge) }
.other-run { opacity: 0.25 }

/* The data's path drops from the end of one run, and is dotted while it waits for the next. */
.run::after { content: ""; position: absolute; inset: 50% -1px -0.45rem auto; border-left: 2px solid var(--foreground) }
.wait { margin: 0 0 calc(1.1rem - 1px) -1px; border-left: 2px solid; border-bottom: 2px dotted }

.total { height: 1.6rem }
.delay { border-radius: 4px; background: light-dark(#16233a, #3b4f73) }
.late { border-radius: 0 4px 4px 0; background: #c1212b }
.ends {
  container-type: inline-size;
  display: flex;
  align-items: center;
  justify-content: space-between;
  overflow: hidden;
  color: white;
  font-size: 0.72rem;
  white-space: nowrap;
}
.ends span { padding-inline: 0.4rem }

@container (width < 11rem) {
  .ends span { opacity: 0 }
}
