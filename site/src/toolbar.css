header {
  grid-column: 1 / -1;
  display: flex;
  flex-wrap: wrap;
  gap: 8px 24px;
  align-items: center;
  min-height: 44px;
}

h1 { margin: 0; font-size: 1.55rem; color: var(--gold); }

.tools { display: flex; gap: 2px; margin-inline-start: auto; }
