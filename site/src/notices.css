.notice { display: flex; flex: none; flex-flow: row wrap; align-items: center; gap: 0.4rem 0.75rem; margin: 0; border-radius: 0; }

@media print {
  .notice { display: none; }
}
