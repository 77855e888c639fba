header { display: flex; align-items: center; justify-content: space-between; font-size: 0.8125rem; }
.words { margin: 0; font: 1rem/1.45 var(--font-serif); overflow-wrap: anywhere; white-space: pre-line; }
