h2, p, ol, ul, dl, dd { margin: 0; }
h2 { font-size: 1.5rem; font-style: italic; outline: none; }
ol { display: grid; gap: 6px; padding-inline-start: 1.3em; }
ul { display: flex; flex-wrap: wrap; gap: 2px 20px; padding: 0; list-style: none; font-weight: 600; }
ul li { margin: 0; }
dl { display: grid; gap: 2px; }
dl div { display: flex; align-items: baseline; gap: 12px; }
dt { flex: none; width: 2em; text-align: end; font-weight: 800; color: var(--ink); }
