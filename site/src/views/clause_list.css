.lines { gap: 6px; }
.lines :global(li) { max-width: 100%; padding: 2px 6px 0 0; gap: 0; border-radius: 10px; }

@media (forced-colors: active) {
  .lines :global(.sortable-handle) { background-image: radial-gradient(circle, CanvasText 1.2px, transparent 1.7px); outline-color: CanvasText; }
}
