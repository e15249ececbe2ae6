div { display: flex; flex-wrap: wrap; gap: 2px 20px; align-items: center; flex: 1 1 20rem; }

p, button { display: flex; gap: 7px; align-items: center; width: auto; margin: 0; font-size: 0.85rem; }
button {
  max-width: 100%;
  padding-block: 3px;
  text-align: start;
  white-space: normal;
  text-decoration: underline dotted;
  text-underline-offset: 3px;
}

i { flex: none; width: 12px; height: 12px; border-radius: 50%; }
.thread { background: currentColor; }
.near { border: 2px solid; }
#buzzes i {
  width: 22px;
  border: 1px solid;
  border-radius: 2px;
  background: repeating-linear-gradient(135deg, currentColor 0 2px, #0000 2px 5px);
}
#together i { width: 22px; border-top: 3px solid; border-radius: 2px; background: color-mix(in srgb, currentColor 35%, #0000); }

#threads { color: var(--gold); }
#near-misses { color: var(--near); }
#buzzes { color: var(--buzz); }
#together { color: var(--together); }
