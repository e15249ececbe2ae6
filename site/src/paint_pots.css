div { display: flex; flex-wrap: wrap; gap: 8px; align-items: center; padding-block: 2px; }

.pot { position: relative; width: 30px; height: 30px; border-radius: 50%; background: currentColor; }
.pot[aria-pressed="true"] { box-shadow: 0 0 0 2px var(--card), 0 0 0 4px var(--foreground); }

.bare { background-image: repeating-linear-gradient(100deg, #0000 0 4px, #6b381340 4px 5px); }
.dotted { background-image: radial-gradient(#fff6e0 1.5px, #0000 2px); background-size: 7.5px 7.5px; }

.refused { opacity: 0.5; cursor: not-allowed; }
.refused::after {
  content: "";
  position: absolute;
  inset: 13px -2px;
  rotate: -45deg;
  background: var(--card);
}
