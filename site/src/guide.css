/* The welcome lies over the stage, in the time that the first doll has to herself. */
.welcome {
  grid-area: stage;
  place-self: center end;
  display: grid;
  gap: 16px;
  justify-items: start;
  width: 56%;
  padding: 0 7% 0 0;
  margin-top: 8%;
}

.welcome h2 { margin: 0; font-size: clamp(1.2rem, 3vw, 2.6rem); line-height: 1.1; }
.welcome p { margin: 0; font-size: clamp(0.95rem, 1.4vw, 1.2rem); color: var(--muted-foreground); }
.welcome .primary { height: 44px; padding-inline: 22px; border-radius: 22px; font-size: 1rem; }
.welcome div { display: flex; flex-wrap: wrap; gap: 4px 12px; align-items: baseline; }

.kept { max-width: min(24rem, 100vw - 4rem); white-space: normal; overflow-wrap: anywhere; }

.keys { display: grid; grid-template-columns: repeat(auto-fit, minmax(15rem, 1fr)); gap: 0 2rem; }
.help h2 { outline: none; }
.help p { color: var(--foreground); }
.help { width: min(42rem, 100vw - 2rem); max-width: none; }

@media (width < 900px) {
  .welcome { grid-area: auto; order: -1; gap: 10px; width: 100%; padding: 6px 4px; margin: 0; }
}
