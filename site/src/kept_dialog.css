.kept-pieces { width: min(34rem, 100vw - 2rem); max-width: none; }

/* The list scrolls by itself, so that Close stays in sight. */
ul { max-height: 60dvh; overflow-y: auto; padding-inline: 4px; }
li > div { flex: 1; min-width: 0; overflow-wrap: anywhere; }
