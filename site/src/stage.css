svg {
  grid-area: stage;
  width: 100%;
  border-radius: 14px;
  background: radial-gradient(ellipse at 50% 30%, #35191a, var(--stage) 75%);
  touch-action: pan-y pinch-zoom;
  user-select: none;
}

/* A name has to fit the margin, and `name_length` in frame.stet. */
.name {
  fill: currentColor;
  stroke: var(--stage);
  stroke-width: 3;
  stroke-linejoin: round;
  paint-order: stroke;
  font: italic 14px var(--font-heading);
  writing-mode: vertical-rl;
  pointer-events: none;
}

.shelf { fill: color-mix(in srgb, currentColor 22%, #24100a); }

#playhead { fill: #fff6e0; opacity: 0.7; pointer-events: none; }

.doll.sounding { --hop: 1; }
.doll { cursor: pointer; outline: none; }
.doll:hover { --mark: #fff6e055; }
.doll.echo { --mark: #fff6e0bb; --dashes: 4 4; }
.doll[aria-pressed="true"] { --mark: #fff6e0; }

/* The first doll needs no outline, since there's no other to choose. */
.alone .doll { --mark: #0000; }
.doll:focus-visible { --mark: var(--gold); }
