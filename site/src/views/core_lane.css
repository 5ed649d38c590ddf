.core {
  position: relative;
  isolation: isolate;
  height: 4.6rem;
  margin-bottom: 4px;
  background-color: var(--lane);
  background-image: linear-gradient(to right, var(--hairline) 1px, transparent 1px);
}

.window {
  container-type: inline-size;
  display: flex;
  margin-block: 4px;
  overflow: hidden;
  border-radius: 5px;
  background: var(--paint);
  box-shadow: inset 0 0 0 1px #111c2e55;
  color: var(--ink-on-paint);
}

/* A window that crosses the end of the cycle has a point there, and a notch where it goes on. Only
   its paint is cut to that shape, since clipping all of it would keep its name under a clash. */
.goes-on { --shape: polygon(0 0, calc(100cqw - 6px) 0, 100cqw 50%, calc(100cqw - 6px) 100%, 0 100%) }
.went-on { --shape: polygon(0 0, 100cqw 0, 100cqw 100%, 0 100%, min(6px, 50cqw) 50%); border-radius: 0 5px 5px 0 }
.goes-on, .went-on { background: none; box-shadow: none }
.goes-on::before, .went-on::before {
  content: "";
  position: absolute;
  inset: 0;
  border-radius: inherit;
  background: var(--paint);
  box-shadow: inset 0 0 0 1px #111c2e55;
  clip-path: var(--shape);
}
.goes-on .switching, .went-on .switching { clip-path: var(--shape) }
.went-on .name { padding-left: 8px }

.name {
  z-index: 1;
  align-self: center;
  padding-left: 4px;
  overflow: hidden;
  font-size: 0.72rem;
  font-weight: 600;
  text-overflow: ellipsis;
  white-space: nowrap;
}

/* In a narrow window the name turns on its side, and in a sliver the color has to do. */
@container (width < 3.4rem) {
  .window .name { max-height: 100%; margin-left: 8%; padding: 0; font-size: 0.66rem; writing-mode: vertical-rl }
  .went-on .name { margin-left: 25% }
}
@container (width < 1.1rem) {
  .name { opacity: 0 }
}

.switching {
  flex: none;
  background: repeating-linear-gradient(135deg, #111c2e70 0 1.5px, #111c2e14 1.5px 5px);
}

/* A clash's ticks overlap by a hair, or rounding would let the paint show between them. */
.core .clash { box-sizing: content-box; padding-right: 0.1px }

.legend, .legend span { display: flex; align-items: center; gap: 0.35rem }
.legend { gap: 1rem }
.legend i { width: 0.9rem; height: 0.9rem; border-block-width: 2px }
.legend .switching { background-color: #d5dbe6 }
