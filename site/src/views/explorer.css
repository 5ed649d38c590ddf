.starts { isolation: isolate }
.caption { display: flex; align-items: center; justify-content: space-between; gap: 0.75rem }
.caption button { flex: none }
input { width: 100% }

.chart { position: relative; display: flex; height: 5rem; margin-top: 1.3rem }

.column { display: grid; flex: 1; align-items: end; cursor: pointer }
.column > div { margin-right: 15%; border-radius: 2px 2px 0 0; background: light-dark(#b4c3dc, #46597c) }
.column.over > div { background: var(--fault) }
.column:hover { background: var(--hairline) }
.column.picked > div { background: var(--foreground) }

.limit {
  position: absolute;
  inset-inline: 0;
  border-bottom: 1px dashed;
  color: var(--fault);
  font-size: 0.7rem;
  text-align: right;
  pointer-events: none;
}
