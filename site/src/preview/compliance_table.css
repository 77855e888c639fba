.compliance { overflow: clip; border-block: 2px solid var(--ink); font-family: var(--font-sans); --radius: 0px; }
.compliance :global(table) { font-size: 0.8125rem; }
.compliance :global(th), .compliance :global(td) { height: auto; padding: 0.4rem 0.6rem; }
.compliance :global(tr) { height: auto; --row-background: var(--paper); }
.compliance :global(th) { font: var(--caption); letter-spacing: 0.07em; text-transform: uppercase; color: var(--ink); }
.compliance :global(tr:has(.variance)) { --row-background: var(--breach-wash); }

.verdict.variance { color: var(--breach); font-weight: 700; }
.verdict.existing { font-style: italic; }

@container (width < 38rem) {
  .compliance :global(th), .compliance :global(td) { min-width: 0; padding: 0.3rem 0.15rem; font-size: 0.6875rem; letter-spacing: 0; white-space: normal; }
}
