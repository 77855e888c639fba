.switch { display: none; }

@media screen {
  main { display: flex; flex: 1; min-height: 0; }
  .editor { display: flex; flex-direction: column; min-width: 0; min-height: 0; }
  .divider { flex: none; width: 5px; background: var(--border); cursor: col-resize; }
  .divider:hover, .divider.dragging { background: var(--cited); }
  .preview { position: relative; flex: 1; min-width: 0; padding: clamp(0px, 1.6vw, 1.5rem); overflow: auto; background: var(--desk); }
}

@media screen and (width < 68rem) {
  main { flex-direction: column; }
  .editor { flex-grow: 1; }
  .divider, main:not(.shows-report) .preview, .shows-report .editor { display: none; }
  .switch { display: flex; flex: none; width: auto; margin: 0.4rem; }
  .switch button { flex: 1; }
}

@media print {
  .editor, .divider { display: none; }
}
