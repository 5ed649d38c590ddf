.cores { position: relative }

#easel {
  position: absolute;
  inset: 0 0 0 var(--gutter);
  outline: none;
  cursor: crosshair;
  touch-action: none;
}
#easel.moves { cursor: grab }
#easel.moves:active { cursor: grabbing }

#cursor {
  position: absolute;
  margin-top: -2px;
  border-radius: 3px;
  box-shadow: inset 0 0 0 2px var(--foreground);
  opacity: 0;
  pointer-events: none;
  scroll-margin-inline: calc(var(--gutter) + 2rem) 2rem;
}
#easel:is(:hover, :focus) #cursor { opacity: 1 }

#readout { font-variant-numeric: tabular-nums; overflow-wrap: anywhere }
