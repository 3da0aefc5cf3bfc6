.masthead { display: flex; flex-wrap: wrap; align-items: center; gap: 0 20px; padding: 7px 0; }
h1 { margin: 0 auto 0 0; font-size: 1.75rem; font-style: italic; }
.tools { display: flex; }

@media not (forced-colors: active) {
  .tools button[aria-pressed="true"]:not(:hover) { background: none; }
}

/* While the train passes, a press anywhere else is a bite. */
.sound { z-index: 2; }

.closeness { display: flex; align-items: center; gap: 14px; font-size: 0.92rem; font-weight: 700; }
.score { display: flex; align-items: center; gap: 4px; min-width: 3em; color: var(--rust); }

.track { position: relative; width: 170px; height: 5px; background: #2b213030; }
.fill { position: absolute; inset: 0 auto 0 0; background: var(--rust); transition: width 0.8s; }
.station { position: absolute; top: 50%; width: 13px; height: 13px; translate: -50% -50%; border: 2px solid var(--ink); border-radius: 50%; background: var(--paper); }
.station.reached { background: var(--mango); }

@media (forced-colors: active) {
  .tools button[aria-pressed="true"] { border-color: ButtonText; outline-color: CanvasText; }
  .track { outline: 1px solid; }
  .fill, .station.reached { background: CanvasText; }
}
