.citing { position: relative; }

/* These two have to wrap alike. The copy sets the height, and its last space keeps a blank line. */
.highlights, textarea { padding: 0.45rem 0.6rem; font: 1rem/1.5 var(--font-serif); overflow-wrap: anywhere; white-space: pre-wrap; }
.highlights { min-height: 4rem; border: 1px solid transparent; color: transparent; background: var(--card); }
.highlights::after { content: " "; }
textarea { position: absolute; inset: 0; width: 100%; height: 100%; min-height: 0; max-height: none; overflow: hidden; background: none; resize: none; scroll-margin-block: 3rem 9rem; }

mark { padding: 0; border-radius: 3px; color: transparent; background: var(--cited-wash); }
mark.typed { background: var(--flag-wash); }
mark.broken { background: var(--breach-wash); box-shadow: 0 2px var(--breach); }

.offer { display: flex; flex: 1; justify-content: space-between; gap: 1.5rem; }
.offer b { color: var(--cited); text-align: end; }
