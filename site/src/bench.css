aside {
  display: flex;
  flex-direction: column;
  gap: 11px;
  padding: 16px;
  border-radius: 14px;
  background: var(--card);
}

section, hgroup { display: grid; gap: 6px; }
/* The room that's kept here stops the buttons from moving as different dolls are chosen. */
hgroup { min-height: 92px; align-content: start; gap: 2px; }
h2 { margin: 0; font-size: 1.35rem; }
h3 { margin: 0; font: 600 0.8rem var(--font-sans); color: var(--gold); }
p { margin: 0; font-size: 0.82rem; color: var(--muted-foreground); overflow-wrap: anywhere; }
output { flex: 1.4; text-align: center; font-size: 0.85rem; white-space: nowrap; }

.choices { display: flex; gap: 5px; align-items: center; }
.choices > button:not(.icon) { flex: 1; min-width: 0; padding-inline: 4px; }
.choices > button[aria-pressed="true"] { background: var(--gold); color: #2a1407; }
.rearranging .choices { flex-wrap: wrap; }
.rearranging .choices > :is(button, div) { flex: auto; }
.choices > span { padding-inline: 4px 8px; font-size: 0.85rem; }

.family { margin-top: auto; padding-top: 11px; border-top: 1px solid var(--border); }
