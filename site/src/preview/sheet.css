.sheet {
  container-type: inline-size;
  max-width: 52rem;
  margin-inline: auto;
  color: var(--ink);
  font: 1rem/1.45 var(--font-serif);
  overflow-wrap: break-word;
  print-color-adjust: exact;
}

@media screen {
  .sheet {
    padding: clamp(1rem, 3vw, 2.5rem);
    background: var(--paper);
    box-shadow: 0 1px 2px #0003, 0 8px 28px #0002;
  }
}

p, h1, h2, dl, dd { margin: 0; }

.masthead, dt { font: var(--caption); letter-spacing: 0.1em; text-transform: uppercase; }
.masthead { display: flex; justify-content: space-between; gap: 1rem; padding: 0.45rem 0.7rem; color: var(--paper); background: var(--ink); }

.subject { display: flex; align-items: center; justify-content: space-between; gap: 1rem; padding-block: 0.9rem; }
.subject hgroup { min-width: 0; }
.subject hgroup p { color: inherit; font-size: 1.05rem; }
h1 { font: 700 clamp(1.5rem, 6cqi, 2.4rem)/1.05 var(--font-manual); text-transform: uppercase; letter-spacing: 0; }

.stamp {
  flex: none;
  margin-right: 0.25rem;
  padding: 0.1rem 0.7rem;
  border: 4px double;
  color: var(--breach);
  font: 700 1.4rem/1.3 var(--font-manual);
  letter-spacing: 0.12em;
  text-transform: uppercase;
  rotate: -5deg;
}
.stamp.final { color: var(--settled); }

dl { display: grid; grid-template-columns: 1fr 2fr 2fr; gap: 0; border: solid; border-width: 2px 1px 1px 2px; }
dl > div { display: block; min-width: 0; padding: 0.3rem 0.6rem; border: solid; border-width: 0 1px 1px 0; }
dt { color: var(--faint-ink); }
dd { font: 0.875rem/1.4 var(--font-sans); }

@container (width < 28rem) {
  dl { grid-template-columns: 1fr 1fr; }
}

section { margin-top: 1.5rem; }
h2 { margin-bottom: 0.6rem; border-bottom: 2px solid; font: 700 1.15rem/1.6 var(--font-manual); letter-spacing: 0.04em; text-transform: uppercase; break-after: avoid; }
.chapter-number { display: inline-block; width: 2rem; margin-right: 0.45rem; color: var(--paper); background: var(--ink); text-align: center; }

.clause { display: grid; grid-template-columns: 2.75rem minmax(0, 1fr); align-items: baseline; margin-top: 0.45rem; break-inside: avoid; }
.clause-number, .lead { font: 700 0.95rem var(--font-manual); }
.exhibit { grid-column: 1 / -1; margin-block: 0.5rem; }

/* This brings the table into view along with the drawing, if the window has room. */
#drawing { scroll-margin-block: 0.5rem clamp(0px, 100dvh - 38rem, 19rem); }
.written { white-space: pre-line; }
.gap { color: var(--breach); }

.flagged { background: var(--flag-wash); box-shadow: 0 0 0 2px var(--flag-wash); }
.flagged::before { content: "Reread"; float: right; margin: 0.15rem 0 0 0.5rem; padding: 0.05rem 0.4rem; background: var(--flag-edge); font: var(--caption); letter-spacing: 0.08em; text-transform: uppercase; }

@media screen {
  .written { border-radius: 2px; outline-offset: 3px; cursor: pointer; scroll-margin-block: 6rem; }
  .written:hover { outline: 1px dashed var(--faint-ink); }
  .written.followed { outline: 2px solid var(--cited); }
}
