/* Setting up a round. */
.lobby { display: grid; grid-template-columns: minmax(0, 2fr) minmax(17rem, 1fr); align-items: start; gap: 1.25rem }
.choices { display: grid; grid-template-columns: repeat(auto-fit, minmax(7.5rem, 1fr)); gap: .6rem; padding: 0; border: 0 }
.choice { position: relative; display: flex; flex-direction: column; align-items: center; gap: .3rem; padding: .85rem .5rem; border: 1px solid var(--border); border-radius: var(--radius); text-align: center; cursor: pointer }
.choice input { position: absolute; inset: 0; z-index: 1; width: 100%; height: 100%; margin: 0; opacity: 0; cursor: pointer }
.choice:has(:checked), .picker [aria-pressed=true] { border-color: var(--primary); box-shadow: 0 0 0 1px var(--primary); background: color-mix(in srgb, var(--primary) 8%, var(--card)) }
.choice:has(:focus-visible) { outline: 2px solid var(--ring); outline-offset: 3px }
.start { scroll-margin-block: 4rem 1rem }
.start footer { align-items: center }
.start footer p { order: -1; margin-inline-end: auto }
.apprentice { display: grid; flex: none; place-items: center; width: 2rem; height: 2rem; border-radius: 50%; background: var(--muted); color: var(--muted-foreground) }

.round { display: grid; grid-template-columns: minmax(0, 1fr); gap: .9rem }
.round-bar { --gap: .25rem }
dialog .people { padding: 0; border: 0; background: none }

/* The song so far, with an empty place for each line that's left. */
.song header { display: flex; align-items: baseline; justify-content: space-between; margin-bottom: .4rem }
.song h2 { font-size: 1.1rem }
.song ol { display: grid; grid-template-columns: repeat(auto-fit, minmax(4.6rem, 1fr)); gap: .35rem; margin: 0; padding: 0; list-style: none }
.song li { --knot-size: .9rem; display: grid; place-content: center; justify-items: center; gap: .15rem; min-height: 3.9rem; margin: 0; border: 1px solid var(--border); border-radius: var(--radius); font-size: .8rem; line-height: 1.15 }
.song .sung { background: var(--card) }
.song .unsung { border-style: dashed; border-color: var(--input); color: var(--muted-foreground); opacity: .7 }
.song [aria-current] { border-color: var(--primary) }
.song small { font-size: inherit; color: var(--muted-foreground) }
.song small.tie { color: var(--primary-text); font-weight: 600 }

/* The card in which a player takes their turn. */
.turn { display: flex; flex-wrap: wrap; align-items: center; justify-content: space-between; gap: 1rem; min-height: 8.5rem; outline: 0 }
.turn.yours { border-color: var(--primary); box-shadow: 0 0 0 3px color-mix(in srgb, var(--primary) 15%, transparent) }
.call { display: grid; gap: .2rem }
.words { --knot-size: 1.6rem; display: flex; flex-wrap: wrap; align-items: center; gap: 0 .8rem; font: italic 600 2.2rem/1.2 var(--font-heading) }
.waiting { color: var(--muted-foreground); font-size: 1.05rem }
.answers { display: flex; gap: .75rem }
.answers button, .sing { min-width: 9rem; height: 3.25rem; font-size: 1.1rem }

.calling { display: grid; grid-template-columns: minmax(0, 1fr) 18rem; align-items: start; gap: 1rem }
.looms { display: grid; gap: .6rem }

/* These knots are kept low, so that the caller has all three looms in view at once. */
.looms .knots > * { aspect-ratio: auto; height: min(2.4rem, 6.5vw); border-radius: min(.6rem, 1.4vw) }
.composer { position: sticky; top: 4.5rem; display: grid; justify-content: stretch; gap: .75rem }
.picker { display: grid; grid-auto-flow: column; grid-auto-columns: minmax(0, 1fr); gap: .35rem }
.picker button { height: 3rem; padding: 0; color: inherit; font-size: 1.2rem }
.picker .knot { width: 1.9rem }

.seats { display: grid; grid-template-columns: repeat(auto-fit, minmax(16rem, 1fr)); gap: .5rem; padding: 0; list-style: none }
.seats li { display: flex; align-items: center; gap: .6rem; margin: 0; padding: .55rem .7rem; border: 1px solid var(--border); border-radius: var(--radius) }
.seats li > div { display: grid; flex: 1; line-height: 1.25 }
.seats small { color: var(--muted-foreground) }
.seats .awaited { border-color: var(--primary); background: var(--card) }
.seats .awaited small { color: var(--primary-text) }

@media (max-width: 52rem) {
  .lobby, .calling { grid-template-columns: minmax(0, 1fr) }
  .song, .seats { order: 1 }
  .composer { top: auto; bottom: .5rem; gap: .4rem; min-height: 0; padding: .7rem }
  .picker button, .sing { height: 2.6rem }
  .answers, .answers button { flex: 1 1 100%; min-width: 0 }
  .song ol { grid-template-columns: repeat(6, minmax(0, 1fr)); gap: .2rem }
  .song li { --knot-size: .62rem; min-height: 2.7rem; font-size: .62rem }
}

/* In a short window, whatever the caller has no need of scrolls away, and names keep to one line. */
@media (max-height: 60rem) and (max-width: 52rem), (max-height: 40rem) {
  .shell > header:has(~ main .calling), .host-requests:not(.yours):has(~ .shell .calling) { position: static }
  .calling :is(.looms, .loom) { grid-template-columns: minmax(0, 1fr) }
  .calling .loom h2 { max-width: 40%; overflow: hidden; text-overflow: ellipsis; white-space: nowrap }
}

@media (max-height: 32rem) {
  .composer { position: static }
}

/* Sideways, the controls go beside the looms, which shrink to fit the window's height. */
@media (max-height: 40rem) and (orientation: landscape) {
  .calling { grid-template-columns: minmax(0, 1fr) clamp(12rem, 30%, 18rem); gap: .5rem }
  .calling .looms { gap: .25rem }
  .calling .loom { gap: .15rem; padding: .15rem .5rem .3rem; border-block-width: 2px }
  .calling .loom header { flex-wrap: nowrap; column-gap: .4rem; line-height: 1.2 }
  .calling .loom h2 { font-size: .85rem }
  .calling .loom header > :not(h2) { font-size: .72rem; white-space: nowrap }
  .calling .loom header p { overflow: hidden; text-overflow: ellipsis }
  .calling .warp { grid-template-columns: 1fr; gap: 2px }
  .calling .row-name, .composer .wide-only { display: none }
  .calling .knots { grid-column: 1; gap: 2px }
  .calling .looms .knots > * { height: clamp(1rem, 7svh, 2.4rem); border-radius: .3rem }
  .composer { position: static; gap: .4rem; padding: .5rem }
  .composer .words { --knot-size: 1.1rem; font-size: 1.4rem }
  .composer .waiting { overflow-wrap: anywhere }
  .picker { gap: .2rem }
  .picker button { min-width: 0; height: 2.6rem }
  .picker .knot { width: min(80%, 1.9rem) }
  .sing { min-width: 0; height: 2.6rem; padding-inline: .25rem; font-size: 1rem }
}
