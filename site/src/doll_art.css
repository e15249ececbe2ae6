/* The stage sets --mark, --dashes and --hop on a doll, to mark it as chosen or as sounding. */
.shapes { position: absolute; width: 0; height: 0; }

.open-eyes { opacity: var(--awake, 1); }
.shut-eyes { opacity: calc(1 - var(--awake, 1)); }
.hushed { --awake: 0; }
.hushed :is(.body, .trail, .sliver) { opacity: 0.3; }
.hushed .painted { fill: color-mix(in srgb, currentColor 30%, var(--stage)); }

.painted, .sliver { fill: currentColor; }
.belly { fill: color-mix(in srgb, currentColor 13%, #140a09); }
.trail { fill: currentColor; opacity: 0.55; }
.reach { fill: var(--mark, transparent); fill-opacity: 0.08; }

.painted, .sliver, .reach {
  stroke: var(--mark, none);
  stroke-width: 2;
  stroke-dasharray: var(--dashes, none);
}
