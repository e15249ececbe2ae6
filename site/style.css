@import "stet/look";

@palette { color: #e9b44c; gray: warm }

/* The page is always dark, in the colors of lacquered wood. */
:root:has(.dark) {
  --background: #150b0b;
  --card: #261514;
  --popover: #33201d;
  --secondary: #432823;
  --accent: #57342c;
  --muted: #33201d;
  --border: #4a2d27;
  --foreground: #fff6e0;
  --muted-foreground: #cdb6a0;
  --stage: #1f0f10;
  --gold: #f6cd6b;
  --near: #8fd3ff;
  --buzz: #ff7a8a;
  --together: #c3a2ff;
  --font-heading: "Iowan Old Style", "Palatino Linotype", Palatino, Georgia, serif;
}

/* If these sizes change, so must `stage_size` in stage.stet. */
.app {
  display: grid;
  grid-template-columns: minmax(0, 1fr) 320px;
  gap: 12px 16px;
  padding: 12px 16px;
}

h2 { font-family: var(--font-heading); }

dialog.confirm { overflow-wrap: anywhere; }

#hint { margin: 0; font: italic 1.05rem / 1.3 var(--font-heading); color: var(--muted-foreground); }
#hint[role="alert"] { color: var(--buzz); font-style: normal; }

.app > main { display: grid; grid-template: "hint" "stage" / minmax(0, 1fr); gap: 8px; align-content: start; }
.app > main > footer { display: flex; flex-wrap: wrap; gap: 4px 20px; }

@media (width < 900px) {
  .app { grid-template-columns: minmax(0, 1fr); padding: 12px; }
  #hint { min-height: 2.6em; font-size: 0.95rem; }
}

@media (width >= 900px) {
  .toasts { --toasts-inset: 108px 364px auto auto; }
}
