.paragraph { position: relative; display: flex; flex: 1; flex-direction: column; gap: 0.3rem; min-width: 0; }
.removable { padding-inline-end: 2rem; }
.remove { position: absolute; inset: 0 0 auto auto; }

.typed-out button { margin-inline-end: 0.6rem; font-size: inherit; }
