.paragraph { position: relative; display: flex; flex: 1; flex-direction: column; gap: 0.3rem; min-width: 0; }
.removable { padding-inline-end: 2rem; }
.remove { position: absolute; inset: 0 0 auto auto; }

.flag { display: flex; align-items: end; justify-content: space-between; gap: 0.5rem; padding: 0.4rem 0.5rem; border-inline-start: 4px solid var(--flag-edge); background: var(--flag-wash); font-size: 0.8125rem; }
.flag :is(ul, li, p, details, summary) { margin: 0; padding: 0; border: 0; font-size: inherit; list-style: none; }
.flag button { flex: none; }
.typed-out button { margin-inline-end: 0.6rem; font-size: inherit; }
