label { gap: 0.15rem; min-width: 0; color: var(--muted-foreground); font-size: 0.75rem; font-weight: 400; }
.input { align-items: baseline; gap: 0.25rem; padding-inline: 0.4rem; }
.input :global(input) { width: 100%; min-width: 0; padding-inline: 0; color: var(--foreground); font-size: 0.875rem; font-variant-numeric: tabular-nums; text-align: end; }
