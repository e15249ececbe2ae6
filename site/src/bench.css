aside {
  display: grid;
  gap: 14px;
  align-content: start;
  padding: 16px;
  border-radius: 14px;
  background: var(--card);
}

section { display: grid; gap: 6px; }
h2 { margin: 0; font-size: 1.35rem; }
h3 { margin: 0; font: 600 0.8rem var(--font-sans); color: var(--gold); }

.choices { display: flex; gap: 5px; align-items: center; }
.choices > button { flex: 1; min-width: 0; padding-inline: 4px; }
.choices > button[aria-pressed="true"] { background: var(--gold); color: #2a1407; }
