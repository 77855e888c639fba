.top-bar { display: flex; align-items: center; gap: clamp(0.4rem, 2vw, 1.5rem); padding: 0.45rem 1rem; color: var(--foreground); background: var(--ink); }
.name { display: flex; flex: none; align-items: center; gap: 0.5rem; color: #f5c95c; font: 700 1.1rem var(--font-manual); letter-spacing: 0.06em; text-transform: uppercase; }
.tools { display: flex; align-items: center; gap: 0.25rem; margin-inline-start: auto; }
.to-do { color: var(--flag); }

@media (width < 34rem) {
  .name, .to-do { display: none; }
}

@media print {
  .top-bar { display: none; }
}
