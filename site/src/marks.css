.marks { pointer-events: none; }

.thread { fill: none; stroke: var(--gold); stroke-opacity: 0.85; }
.plucked { stroke: #fff3c4; stroke-width: 4; stroke-opacity: 1; }

.bead { fill: #e9d8bb; }
.threaded { fill: var(--gold); }
.near { fill: none; stroke: var(--near); }

pattern rect { fill: var(--buzz); opacity: 0.6; }
.buzz { stroke: var(--buzz); stroke-width: 2; }
.together { fill: var(--together); }
