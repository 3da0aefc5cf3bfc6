.strip { margin-top: 20px; padding: 16px 20px 8px; border: var(--rule); border-radius: 4px; background: var(--paper); }

header { display: flex; flex-wrap: wrap; align-items: baseline; gap: 6px 16px; margin-bottom: 14px; }
h2 { margin: 0; font-size: 1.4rem; font-style: italic; }
header p { flex: 1 1 16rem; margin: 0; color: var(--faded); }

.panels { display: grid; grid-template-columns: repeat(auto-fill, minmax(min(280px, 100%), 1fr)); gap: 4px 16px; align-items: start; }
.panels :global(canvas) { width: 100%; aspect-ratio: 400 / 470; }

.blank { display: grid; place-items: center; aspect-ratio: 400 / 420; margin: 0 0 14px; border: 2px dashed #2b213055; color: var(--faded); }
