/* These are the pieces that the editor's panels share. */
.panel-tabs { flex: none; padding-inline: 1rem; }
.panel { position: relative; display: flex; flex: 1; flex-direction: column; gap: 1.4rem; margin: 0; padding: 1rem 1rem 3rem; overflow: auto; }
.group { display: flex; flex-direction: column; gap: 0.6rem; }
.group h2 { margin: 0; font: 700 1rem/1.3 var(--font-manual); letter-spacing: 0.06em; text-transform: uppercase; }
.group h3 { margin: 0.2rem 0 -0.35rem; font-size: 0.8125rem; }
.group > header { display: flex; align-items: center; justify-content: space-between; gap: 0.5rem; }
.group > button { align-self: start; }
.hint, .problem { margin: 0; color: var(--muted-foreground); font-size: 0.8125rem; line-height: 1.4; }
.problem { color: var(--breach); }

.slip { display: flex; flex-direction: column; gap: 0.4rem; padding: 0.55rem 0.7rem 0.7rem; border: 1px solid var(--border); border-radius: var(--radius); background: var(--card); }
.slip.chosen { border-color: var(--cited); }
.slip-head, .adder { display: flex; flex-direction: row; align-items: center; gap: 0.5rem; max-width: none; }
.choices { display: grid; grid-template-columns: 1fr 1fr; gap: 0.5rem; }
.adder input, input.title { flex: 1; width: 0; }
input.title { padding-inline: 0.35rem; background: none; box-shadow: none; font-weight: 700; }
input.title:not(:hover, :focus) { border-color: transparent; }
.part-number { flex: none; width: 1.4rem; border: 1px solid; border-radius: 50%; font: 700 0.75rem/calc(1.4rem - 2px) var(--font-sans); text-align: center; }

.amounts { display: grid; grid-template-columns: repeat(auto-fit, minmax(4.8rem, 1fr)); align-items: end; gap: 0.5rem; }
.amounts.limits { grid-template-columns: repeat(4, 1fr); }
.amounts .choice { grid-column: span 3; margin-bottom: 0.4rem; font-size: 0.8125rem; font-weight: 400; }
.amounts .hint { grid-column: span 3; font-size: 0.75rem; }

.flag { display: flex; align-items: end; justify-content: space-between; gap: 0.5rem; padding: 0.4rem 0.5rem; border-inline-start: 4px solid var(--flag-edge); background: var(--flag-wash); font-size: 0.8125rem; }
.flag :is(ul, li, p, details, summary) { margin: 0; padding: 0; border: 0; font-size: inherit; list-style: none; }
.flag button { flex: none; }
.flag .answers { display: flex; flex: none; flex-direction: column; gap: 0.3rem; }

.figure-list { width: min(28rem, 92vw); }

@media (width < 30rem) {
  .amounts { grid-template-columns: repeat(3, 1fr); }
}
