header {
  grid-column: 1 / -1;
  display: flex;
  flex-wrap: wrap;
  gap: 8px 24px;
  align-items: center;
  min-height: 44px;
}

h1 { margin: 0; font-size: 1.55rem; color: var(--gold); }

.transport { display: flex; flex: 0 1 380px; gap: 12px; align-items: center; min-width: 0; }
.transport button { flex: none; width: 100px; height: 40px; border-radius: 20px; font-size: 1rem; }
#tempo { font-size: 0.85rem; font-variant-numeric: tabular-nums; white-space: nowrap; }

.tools { display: flex; flex-wrap: wrap; justify-content: end; gap: 2px; margin-inline-start: auto; }
