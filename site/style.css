@import "stet/look";

@palette { color: #2457a6; gray: cool }

:root {
  --font-size: 14px;
  --radius: 7px;
  --ink-on-paint: #111c2e;
  --fault: light-dark(#c1212b, #ff8582);
  --fault-wash: light-dark(#fde6e5, #47191c);
  --good: light-dark(#157347, #67d69c);
  --lane: light-dark(#f3f5f9, #10151e);
  --hairline: light-dark(#16233a14, #ffffff12);
}

html, body { background: light-dark(#eceff5, #0b0f16) }

/* Each program has a hue, chosen by its id. Red is kept for faults. */
[data-program] {
  --paint: oklch(var(--lightness, 0.81) var(--chroma, 0.115) var(--hue));
  --paint-edge: light-dark(oklch(0.55 var(--chroma, 0.13) var(--hue)), var(--paint));
}
[data-program="0"] { --hue: 236 }
[data-program="1"] { --hue: 74; --chroma: 0.14 }
[data-program="2"] { --hue: 155 }
[data-program="3"] { --hue: 298 }
[data-program="4"] { --hue: 195 }
[data-program="5"] { --hue: 345 }
[data-program="6"] { --hue: 112; --lightness: 0.89; --chroma: 0.16 }
[data-program="7"] { --hue: 268; --lightness: 0.71 }
[data-program="8"] { --hue: 52; --lightness: 0.72 }
[data-program="9"] { --hue: 250; --chroma: 0.025 }
[data-program="10"] { --hue: 135; --lightness: 0.7 }
[data-program="11"] { --hue: 322; --lightness: 0.7; --chroma: 0.16 }

.swatch {
  display: inline-block;
  flex: none;
  width: 0.8rem;
  height: 0.8rem;
  border-radius: 3px;
  background: var(--paint);
  box-shadow: inset 0 0 0 1px var(--paint-edge);
}

/* A name may be one long word, which is cut short where it doesn't fit. */
.clipped { min-width: 0; overflow: hidden; text-overflow: ellipsis; white-space: nowrap }

/* A notice may list many such names, and its × has to stay in reach. */
.toast > span { min-width: 0; max-height: 40vh; overflow-y: auto; overflow-wrap: anywhere }

/* It's opaque, so that it looks the same over any paint. Names and figures are raised above it. */
.clash { min-width: 3px; border-block: 4px solid #e0242f; background: #ef9197 }

.panel {
  display: grid;
  grid-template-columns: minmax(0, 1fr);
  gap: 0.85rem;
  padding: 1rem;
  border: 1px solid var(--border);
  border-radius: 12px;
  background: var(--card);
}
.panel > header { display: flex; flex-wrap: wrap; align-items: center; gap: 0.4rem 0.75rem }
.panel h2 { font-size: 1rem }
.panel :is(h2, h3, p) { margin: 0 }
.panel .end { margin-inline-start: auto }
.hint { color: var(--muted-foreground); font-size: 0.8rem }

/* A scroll bar that came or went would change every tick's width, even in the middle of a stroke. */
html { overflow-y: scroll }

/* What is scrolled to stops short of the top bar. */
html { scroll-padding-top: 4.5rem }
