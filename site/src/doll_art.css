/* The stage sets --mark, --dashes and --hop on a doll, to mark it as chosen or as sounding. */
.shapes { position: absolute; width: 0; height: 0; }

.open-eyes { opacity: var(--awake, 1); }
.shut-eyes { opacity: calc(1 - var(--awake, 1)); }
.hushed { --awake: 0; }
.hushed :is(.body, .trail, .sliver) { opacity: 0.3; }
.hushed .painted { fill: color-mix(in srgb, currentColor 30%, var(--stage)); }

/* A doll jumps at once when she knocks, and settles slowly. */
.body, .sliver {
  transform-box: fill-box;
  transform-origin: 50% 100%;
  transform: translateY(calc(var(--hop, 0) * -9%)) rotate(calc(var(--hop, 0) * 5deg));
  transition: transform calc((1 - var(--hop, 0)) * 260ms) cubic-bezier(0.3, 0, 0.4, 1.5);
}

.body { animation: emerge 320ms cubic-bezier(0.2, 0.9, 0.4, 1.25); }

@keyframes emerge { from { scale: 0.4; } }

@media (prefers-reduced-motion: reduce) {
  .body, .sliver { transform: none; animation: none; }
}

.painted, .sliver { fill: currentColor; }
.belly { fill: color-mix(in srgb, currentColor 13%, #140a09); }
.trail { fill: currentColor; opacity: 0.55; }
.reach { fill: var(--mark, transparent); fill-opacity: 0.08; }

.painted, .sliver, .reach {
  stroke: var(--mark, none);
  stroke-width: 2;
  stroke-dasharray: var(--dashes, none);
}
