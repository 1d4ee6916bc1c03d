/* A commission, and its four places. */
.commission { display: grid; gap: 1rem; outline: 0 }
.commission :is(h2, p), .offer :is(h3, p) { max-width: none; margin-block: 0 }
.commission > header { display: flex; flex-wrap: wrap; align-items: end; justify-content: space-between; gap: .5rem 2rem }
.way-on { margin-inline-end: auto }
.commission-total { display: grid; flex: 0 1 22rem; gap: .25rem }
.commission-total progress { width: 100% }
.standing { --gap: .4rem; min-width: 0 }
.standing .badge { max-width: 100%; white-space: normal }

.places { display: grid; grid-template-columns: repeat(4, minmax(0, 1fr)); gap: .6rem; margin: 0; padding: 0; list-style: none }
.places li { max-width: none; margin: 0 }
.place { display: grid; align-content: start; justify-items: center; height: 100%; padding: .6rem; border: 1px solid var(--border); border-radius: var(--radius); color: inherit; line-height: 1.3; text-align: center; text-decoration: none }
.place .rug { height: 5rem; margin-bottom: .4rem }
.place small, .place.bare strong { color: var(--muted-foreground) }
.place.bare { border-style: dashed; border-color: var(--input) }
.place.bare .rug { opacity: .2; filter: grayscale(1) }
a.place:hover, [aria-current] > .place.bare { border-color: var(--primary) }
[aria-current] > .place.bare strong { color: var(--primary-text) }

.commission-line { max-width: none; margin: 0; font-size: .9rem }
.commission-choice .tiles { grid-template-columns: repeat(auto-fit, minmax(15rem, 1fr)) }
.offer { display: grid; grid-template-rows: auto 1fr; gap: .35rem; margin: 0 }

/* At the end, the rugs are unrolled together, one after another. */
.ending { justify-items: center; padding-block: 2rem; text-align: center }
.ending h2 { font: italic 600 clamp(2.2rem, 6vw, 3.2rem)/1.2 var(--font-heading) }
.ending[data-outcome=delivered] { border-color: #e8b02e; background: radial-gradient(ellipse at top, #e8b02e44, #0000 70%), var(--card) }
.last-words { color: var(--muted-foreground); font-size: 1.05rem }
.ending .places { grid-template-columns: repeat(2, minmax(0, 1fr)); width: min(100%, 46rem) }
.ending .place { border-color: #0000 }
.ending .place .rug { height: min(8.5rem, 17vw) }
.ending .commission-total { width: min(100%, 22rem) }

@media (prefers-reduced-motion: no-preference) {
  .ending a .rug { animation: unroll .9s var(--wait, 0s) ease-out backwards }
  .ending li:nth-child(2) { --wait: .4s }
  .ending li:nth-child(3) { --wait: .8s }
  .ending li:nth-child(4) { --wait: 1.2s }
}

.past-commissions p { max-width: none; margin-block: .2rem }
.rug-links { gap: .2rem 1rem; font-size: .9rem }

@media (max-width: 52rem) {
  .commission-line { order: 1 }  /* A knotter's loom and answers come first. */
}

@media (max-width: 40rem) {
  .way-on { width: 100% }
  .places { gap: .3rem; font-size: .8rem }
  .place { padding: .3rem .15rem }
  .place .rug { height: 2.2rem; margin-bottom: .2rem }
}
