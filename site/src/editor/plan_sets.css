.plan-sets { display: flex; align-items: center; gap: 0.6rem; padding: 0.6rem 1rem; }
.new-revision { flex: none; margin-inline-start: auto; }
.caption { font: var(--caption); letter-spacing: 0.08em; text-transform: uppercase; }
.segmented { flex-wrap: wrap; }
.segmented [aria-pressed="true"] { color: var(--background); background: var(--foreground); }

.later { display: flex; align-items: center; gap: 0.75rem; margin: 0 1rem 0.3rem; padding: 0.5rem 0.7rem; border-radius: var(--radius); background: var(--cited-wash); font-size: 0.8125rem; }
.later p { display: grid; flex: 1; margin: 0; }
.later .apply { flex: none; color: var(--background); background: var(--cited); }

input { flex: 1; width: 0; }
