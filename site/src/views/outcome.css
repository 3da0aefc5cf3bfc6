.outcome { text-align: center; color: var(--faded); }
.outcome p { margin: 2px 0; }
.heard { font: italic 700 1.35rem/1.25 var(--font-heading); color: var(--ink); text-wrap: balance; }
.tomorrow { font-weight: 600; color: var(--pen); scroll-margin-bottom: var(--footer-room); }

h2 { display: flex; justify-content: space-between; margin: 0 0 6px; font-size: 1.15rem; }
ul { margin: 0; padding: 0; list-style: none; }
li { display: flex; align-items: center; justify-content: space-between; gap: 12px; margin: 0; padding: 6px 0; border-top: 1px solid #2b213040; line-height: 1.25; }
q { font-weight: 600; font-size: 0.98rem; }
small { display: block; font-size: 0.85rem; color: var(--faded); }
strong { font-size: 1.1rem; color: var(--leaf); }
strong.baffling { color: var(--faded); }
strong.blunt, strong.hurtful { color: var(--rust); }
