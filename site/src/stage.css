svg {
  grid-area: stage;
  width: 100%;
  border-radius: 14px;
  background: radial-gradient(ellipse at 50% 30%, #35191a, var(--stage) 75%);
  touch-action: pan-y pinch-zoom;
  user-select: none;
}

text { fill: currentColor; font: italic 15px var(--font-heading); }
.shelf { fill: color-mix(in srgb, currentColor 22%, #24100a); }

#playhead { fill: #fff6e0; opacity: 0.7; pointer-events: none; }

.doll.sounding { --hop: 1; }
.doll { cursor: pointer; outline: none; }
.doll:hover { --mark: #fff6e055; }
.doll.echo { --mark: #fff6e0bb; --dashes: 4 4; }
.doll[aria-pressed="true"] { --mark: #fff6e0; }

/* The first doll needs no outline, since there's no other to choose. */
.alone .doll { --mark: #0000; }
.doll:focus-visible { --mark: var(--gold); }
