.bar { pointer-events: none; }

path { stroke: var(--foreground); stroke-width: 1.5; }

/* If this size changes, so must `digit_width` in ruler.stet. */
text { fill: var(--muted-foreground); font-size: 11px; text-anchor: middle; }
