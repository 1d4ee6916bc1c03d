/* Wool, knots and looms. A loom is dark wood in both themes, so that the dyes always look the same. */
[data-dye=red] { --wool: #cf3f36; --motif: #ffe3dc }
[data-dye=blue] { --wool: #3f6fd0; --motif: #e0ebff }
[data-dye=gold] { --wool: #e8b02e; --motif: #6b4700 }
[data-dye=green] { --wool: #33935f; --motif: #dcf7e6 }
[data-dye=white] { --wool: #f3ead8; --motif: #8a7756 }

.knot {
  position: relative; isolation: isolate; display: grid; place-items: center; aspect-ratio: 1; min-width: 0;
  border-radius: 28%; color: var(--motif);
  background: repeating-linear-gradient(115deg, #fff1 0 2px, #0001 2px 4px), var(--wool);
  box-shadow: inset 0 -2px 2px #0004, inset 0 1px 1px #fff5;
}
.knot svg { position: absolute; z-index: 1; width: 46%; height: 46%; fill: currentColor }
.knot[data-look=passed] { opacity: .4 }
.knot[data-look=coming] { background: color-mix(in srgb, var(--wool) 22%, #2b1d17); color: color-mix(in srgb, var(--wool) 75%, white); box-shadow: none; outline: 2px dashed; outline-offset: -2px }
.knot[data-look=wrong]::after {
  --cross: #1a100c;
  content: ""; position: absolute; inset: 0; border-radius: inherit;
  background: linear-gradient(135deg, #0000 44%, var(--cross) 44% 56%, #0000 56%), linear-gradient(45deg, #0000 44%, var(--cross) 44% 56%, #0000 56%);
}
.line-knots { display: inline-flex; gap: 2px }
.line-knots .knot { width: var(--knot-size, 1.1rem) }

.loom { display: grid; gap: .5rem; padding: .75rem 1rem 1rem; border-block: 6px solid #8a5a35; border-radius: 10px; background: #2b1d17; color: #f6ecdc }
.loom header { display: flex; flex-wrap: wrap; align-items: baseline; gap: .1rem .75rem }
.loom h2 { color: inherit; font-size: 1.1rem }
.loom header p { margin-inline-start: auto }
.loom header p, .loom .tip, .row-name, .ruler { color: #d2bda3; font-size: .85rem }
.last-answer { padding: 0 .55rem; border: 1px solid #d2bda366; border-radius: 1rem; font-size: .78rem }
.last-answer.tie { background: #f3ead8; color: #2b1d17 }

.warp { display: grid; grid-template-columns: auto 1fr; align-items: center; gap: .35rem .75rem }
.knots { grid-column: 2; display: grid; grid-auto-flow: column; grid-auto-columns: minmax(0, 1fr); gap: 3px }
.gap { display: grid; place-items: center; aspect-ratio: 1; min-height: 0; line-height: 0; border-radius: 28% }
.hints .gap { background: #ffffff0d; color: #a48f78 }
.knots.woven .gap { border-radius: 0; background: linear-gradient(90deg, #0000 30%, #d2bda355 30% 35%, #0000 35% 65%, #d2bda355 65% 70%, #0000 70%) }
.own .knots:not(.ruler) > * { aspect-ratio: auto; height: min(4rem, 8vw); border-radius: min(1rem, 1.6vw) }
.own .knots.woven > .gap { border-radius: 0 }
.ruler { text-align: center; font-size: .7rem }

/* Three looms together. Their knots are kept low, so that all three are in view at once. */
.looms { display: grid; gap: .6rem }
.looms .knots > * { aspect-ratio: auto; height: min(2.4rem, 6.5vw); border-radius: min(.6rem, 1.4vw) }

@media (prefers-reduced-motion: no-preference) {
  .woven .knot:not([data-look=coming]), .words { animation: pull-tight .35s ease-out }
}
@keyframes pull-tight { from { opacity: 0; transform: translateY(-.6rem) } }

@media (max-width: 40rem) {
  .loom { padding: .5rem .6rem .7rem }
  .loom h2 { font-size: .95rem }
  .loom header p, .last-answer { font-size: .72rem }
  .loom header { column-gap: .4rem }
  .warp { grid-template-columns: 1fr; gap: .2rem }
  .knots { grid-column: 1; gap: 2px }
  .row-name { font-size: .7rem; line-height: 1 }
  .knot[data-look=coming] { outline-width: 1px; outline-offset: -1px }
}
