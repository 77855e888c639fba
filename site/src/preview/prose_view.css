.cited { font-weight: 700; }

@media screen {
  .cited { color: var(--cited); }
}

mark { color: var(--breach); background: var(--breach-wash); }
