div { --gap: 8px; margin-inline-start: auto; font-size: 0.85rem; overflow-wrap: anywhere; }
