section { margin-top: -0.8rem; }
header { border-bottom: 1px solid var(--border); }
header :global(input.title) { font: 700 1rem var(--font-manual); letter-spacing: 0.06em; text-transform: uppercase; }
.paragraphs { min-height: 0.25rem; }
.paragraphs > :global(li) { align-items: start; padding: 0; border: 0; background: none; box-shadow: none; }
