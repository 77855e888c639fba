/* The plan, the heights and the legend are drawn by several files, and share these pens. */
.drawing { display: grid; grid-template-columns: minmax(0, 1fr) 15rem; align-items: center; margin: 0; border: 2px solid var(--ink); font: 0.8125rem/1.3 var(--font-sans); }
.drawing svg.plan, .drawing svg.heights { display: block; width: 100%; height: auto; }
.drawing .zoomable-frame { border: 0; border-radius: 0; background: none; }

/* The zoom buttons stand in the margin, clear of the lot. */
.drawing :has(> button) { inset: auto 0.25rem 2rem auto; flex-direction: column; }
.drawing button { width: 1.6rem; min-width: 0; height: 1.6rem; min-height: 0; padding: 0; }

.drawing figcaption { display: flex; flex-direction: column; align-self: stretch; justify-content: space-between; gap: 0.9rem; margin: 0; padding: 0.75rem; border-left: 1px solid; color: var(--ink); font: inherit; }

@container (width < 36rem) {
  .drawing { grid-template-columns: minmax(0, 1fr); }
  .drawing figcaption { border-top: 1px solid; border-left: 0; }
  .drawing svg.heights { max-width: 16rem; }
}

.drawing :is(.key, .legend) { display: grid; gap: 0.4rem; margin: 0; padding: 0; list-style: none; }
.drawing li { display: grid; grid-template-columns: 1.5rem minmax(0, 1fr); column-gap: 0.4rem; margin: 0; }
.drawing .key li { counter-increment: part; }
.drawing .key li::before { content: counter(part); grid-row: span 2; width: 1.25rem; height: 1.25rem; border: 1px solid; border-radius: 50%; font: 700 0.75rem/1.15rem var(--font-sans); text-align: center; }
.drawing .legend { font-size: 0.75rem; }

.drawing text { fill: currentColor; font: 13.5px var(--font-sans); text-anchor: middle; dominant-baseline: central; }
.drawing .lot { fill: #f5f2e4; stroke: var(--ink); stroke-width: 2; }
.drawing .limit { fill: none; stroke: var(--cited); stroke-dasharray: 9 3 2 3; }

/* The kinds' lines differ in pattern and weight, so they can be told apart on a photocopy. */
.drawing .limit.accessory { stroke-width: 1.75; stroke-dasharray: 8 5; }
.drawing .limit.porch { stroke-width: 2.25; stroke-dasharray: 0 5; stroke-linecap: round; }
.drawing .limit-label { fill: var(--cited); font-size: 12px; text-anchor: start; }
.drawing .structure { stroke: var(--ink); stroke-width: 1.25; }
.drawing .kept { fill: #d8d3c7; }
.drawing .added { fill: white; stroke-width: 2.25; }
.drawing .outline { fill: none; stroke: var(--ink); stroke-width: 1.25; }
.drawing .removed { fill: none; stroke: var(--faint-ink); stroke-dasharray: 3 3; }

/* The outline keeps a crossing in view, however thin it is. */
.drawing .hatch { fill: url(#old-hatch); stroke: var(--ink); }
.drawing .hatch.new { fill: url(#new-hatch); stroke: var(--breach); stroke-width: 2.25; }
#old-hatch line { stroke: var(--ink); }
#new-hatch line { stroke: var(--breach); stroke-width: 1.75; }
#new-hatch rect { fill: var(--breach-wash); }

.dimension path { fill: none; stroke: currentColor; }
.dimension .leader { stroke-width: 0.4; }
.dimension text { stroke: var(--paper); stroke-width: 7; stroke-linejoin: round; paint-order: stroke; }
.dimension.left text { text-anchor: end; }
.dimension.right text { text-anchor: start; }
.dimension.variance { color: var(--breach); }
.dimension.variance text, .drawing .balloon text { font-weight: 700; }
.balloon circle { fill: white; stroke: var(--ink); }
.drawing .pointer { stroke: var(--ink); }
.street { color: var(--faint-ink); letter-spacing: 0.5em; }
.street path { stroke: currentColor; }

@media print {
  .drawing button { display: none; }

  /* Paper has the whole lot, whatever part of it the screen is zoomed in on. */
  .drawing .zoomable-picture { scale: none !important; translate: none !important; transition: none !important; }
}
