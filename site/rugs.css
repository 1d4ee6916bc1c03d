.rug { display: block; width: 100%; filter: drop-shadow(0 2px 2px #0003) }
.rug .fringe { stroke: #cdb995; stroke-width: 2; stroke-dasharray: .2 .26 }
.rug .border { fill: #6e1f1c }
.rug .beads { fill: none; stroke: #e8c77a; stroke-width: .6; stroke-dasharray: 0 1; stroke-linecap: round }
.rug .field { fill: #2b1d17 }
.rug .warp-threads { stroke: #d2bda340; stroke-dasharray: 0 .2 .1 .2 }
.rug .wool { fill: var(--wool); stroke: #2b1d17; stroke-width: .08 }
.rug .motif { fill: var(--motif) }
.tile .rug { height: 7rem }

.result { display: grid; grid-template-columns: minmax(17rem, 2fr) minmax(0, 3fr); gap: 1.25rem }
.result .looms .knots > * { height: min(1.8rem, 6.5vw); border-radius: .4rem }
.result .loom { gap: .3rem; padding-block: .5rem .7rem }
.verdict { display: grid; align-content: center; justify-items: center; gap: 1rem; text-align: center }
.verdict :is(h2, p) { margin-block: .15rem }
.verdict h2 { font: italic 600 1.7rem/1.2 var(--font-heading) }
.score strong { font-size: 1.7rem }
.replay { width: 100% }
.sung-line { display: inline-flex; align-items: center; justify-content: space-between; gap: .75rem }

/* Its headings are credits, which can name a player for every line. A phone repeats them in each row. */
.line-by-line :is(thead th, thead th *), .line-by-line td::before { white-space: normal; overflow-wrap: anywhere }

@media (prefers-reduced-motion: no-preference) {
  .verdict .rug { animation: unroll .9s ease-out }
}
@keyframes unroll { from { clip-path: inset(0 50%) } to { clip-path: inset(0) } }

@media (max-width: 52rem) {
  .result { grid-template-columns: minmax(0, 1fr) }
}
