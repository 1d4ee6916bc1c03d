/* A round that's under way. What only the caller has is in calling.css. */
.round { display: grid; grid-template-columns: minmax(0, 1fr); gap: .9rem }
.round-bar { --gap: .25rem }

/* The song so far, with an empty place for each line that's left. */
.song header { display: flex; align-items: baseline; justify-content: space-between; margin-bottom: .4rem }
.song h2 { font-size: 1.1rem }
.song ol { display: grid; grid-template-columns: repeat(auto-fit, minmax(4.6rem, 1fr)); gap: .35rem; margin: 0; padding: 0; list-style: none }
.song li { --knot-size: .9rem; display: grid; place-content: center; justify-items: center; gap: .15rem; min-height: 3.9rem; margin: 0; border: 1px solid var(--border); border-radius: var(--radius); font-size: .8rem; line-height: 1.15 }
.song .sung { background: var(--card) }
.song .unsung { border-style: dashed; border-color: var(--input); color: var(--muted-foreground); opacity: .7 }
.song [aria-current] { border-color: var(--primary) }
.song small { font-size: inherit; color: var(--muted-foreground) }
.song small.tie { color: var(--primary-text); font-weight: 600 }

/* The card in which a player takes their turn. */
.turn { display: flex; flex-wrap: wrap; align-items: center; justify-content: space-between; gap: 1rem; min-height: 8.5rem; outline: 0 }
.turn.yours { border-color: var(--primary); box-shadow: 0 0 0 3px color-mix(in srgb, var(--primary) 15%, transparent) }
.call { display: grid; gap: .2rem }
.words { --knot-size: 1.6rem; display: flex; flex-wrap: wrap; align-items: center; gap: 0 .8rem; font: italic 600 2.2rem/1.2 var(--font-heading) }
.waiting { color: var(--muted-foreground); font-size: 1.05rem }
.answers { display: flex; gap: .75rem }
.answers button { min-width: 9rem; height: 3.25rem; font-size: 1.1rem }

.seats { display: grid; grid-template-columns: repeat(auto-fit, minmax(16rem, 1fr)); gap: .5rem; padding: 0; list-style: none }
.seats li { display: flex; align-items: center; gap: .6rem; margin: 0; padding: .55rem .7rem; border: 1px solid var(--border); border-radius: var(--radius) }
.seats li > div { display: grid; flex: 1; line-height: 1.25 }
.seats small { color: var(--muted-foreground) }
.seats .awaited { border-color: var(--primary); background: var(--card) }
.seats .awaited small { color: var(--primary-text) }

@media (max-width: 52rem) {
  .song, .seats { order: 1 }
  .answers, .answers button { flex: 1 1 100%; min-width: 0 }
  .song ol { grid-template-columns: repeat(6, minmax(0, 1fr)); gap: .2rem }
  .song li { --knot-size: .62rem; min-height: 2.7rem; font-size: .62rem }
}
