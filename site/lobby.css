/* Setting up a round. */
.lobby { display: grid; grid-template-columns: minmax(0, 2fr) minmax(17rem, 1fr); align-items: start; gap: 1.25rem }
.choices { display: grid; grid-template-columns: repeat(auto-fit, minmax(7.5rem, 1fr)); gap: .6rem; padding: 0; border: 0 }
.choice { position: relative; display: flex; flex-direction: column; align-items: center; gap: .3rem; padding: .85rem .5rem; border: 1px solid var(--border); border-radius: var(--radius); text-align: center; cursor: pointer }
.choice input { position: absolute; inset: 0; z-index: 1; width: 100%; height: 100%; margin: 0; opacity: 0; cursor: pointer }
.choice:has(:focus-visible) { outline: 2px solid var(--ring); outline-offset: 3px }
.start { scroll-margin-block: 4rem 1rem }
.start footer { align-items: center }
.start footer p { order: -1; margin-inline-end: auto }

@media (max-width: 52rem) {
  .lobby { grid-template-columns: minmax(0, 1fr) }
}
