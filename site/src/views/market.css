.stage { container-type: inline-size; margin-bottom: 14px; }

.stage, .picture { display: flex; flex-direction: column; min-height: 0; scroll-margin: 8px; }

/* When it's short of height, the canvas narrows too, since there's nothing beyond the market's ends. */
.picture { container-type: size; width: 100%; aspect-ratio: 1280 / 520; }
canvas { flex: none; width: min(100cqw, 100cqh * 1280 / 520); height: 100cqh; margin-inline: auto; outline: var(--rule); border-radius: 4px; }

/* The picture is pulled up under the notes by the height of its sky, which ends at the earshot bar.
   Notes that are taller than that stick out above it. The padding has room for the card's tilt. */
.notes {
  --sky: calc(100cqw * 157 / 1280);
  position: relative;
  order: -1;
  display: flex;
  align-items: start;
  gap: 16px;
  min-height: var(--sky);
  margin-bottom: calc(-1 * var(--sky));
  padding: 10px 12px;
}

.caption { width: 42%; margin-inline-start: auto; padding: 7px 12px 9px; border: 2px solid var(--ink); background: #ffe9a8; box-shadow: 3px 3px 0 #2b213055; }
.premise { width: 46%; margin: 0; padding: 8px 12px; border: 2px solid var(--ink); background: var(--paper); box-shadow: 3px 3px 0 #2b213055; font-size: 0.92rem; line-height: 1.3; }
.premise strong { display: block; font: 700 1.1rem/1.25 var(--font-heading); }
.caption h2 { margin: 0; font-size: 1.1rem; font-weight: 700; }
.caption p { margin: 0; font-size: 0.92rem; line-height: 1.3; }

.reply { flex: none; max-width: 60%; margin: 2px 0 0; padding: 7px 16px 10px; border: 2px solid var(--ink); border-radius: 3px; background: #fff; box-shadow: 3px 3px 0 #2b213055; rotate: -1deg; animation: hold-up 0.5s 0.7s backwards; }
.reply small { font-size: 0.7rem; font-weight: 700; letter-spacing: 0.08em; text-transform: uppercase; color: var(--faded); }
.reply p { margin: 0; font: italic 600 clamp(1.1rem, 1.6cqw, 1.25rem)/1.2 var(--font-heading); color: var(--pen); }
.reply p + p { margin-top: 3px; font-size: 1.05rem; }

@keyframes hold-up { from { opacity: 0; scale: 0.8; rotate: 1deg; } }

@media (prefers-reduced-motion: reduce) {
  .reply { animation: none; }
}
