.set-aside { padding: 0.75rem; border: 1px dashed var(--muted-foreground); border-radius: var(--radius); }
.kept-words { margin: 0; color: var(--muted-foreground); font: 0.9375rem/1.4 var(--font-serif); overflow-wrap: anywhere; white-space: pre-line; }
