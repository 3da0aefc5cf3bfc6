h2, p, ol, dl, dd { margin: 0; }
h2 { font-size: 1.5rem; font-style: italic; }
ol { display: grid; gap: 6px; padding-inline-start: 1.3em; }
dl { display: grid; gap: 2px; }
dl div { display: flex; align-items: baseline; gap: 12px; }
dt { flex: none; width: 2em; text-align: end; font-weight: 800; color: var(--ink); }
