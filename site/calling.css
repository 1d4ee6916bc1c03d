/* The caller's looms and controls. In a roomy window, the controls are beside the looms. */
.calling { display: grid; grid-template-columns: minmax(0, 1fr) 18rem; align-items: start; gap: 1rem }
.composer { top: 4.5rem; display: grid; justify-content: stretch; gap: .75rem }
.picker { display: grid; grid-auto-flow: column; grid-auto-columns: minmax(0, 1fr); gap: .35rem }
.picker button { height: 3rem; padding: 0; color: inherit; font-size: 1.2rem }
.picker .knot { width: 1.9rem }
.sing { min-width: 9rem; height: 3.25rem; font-size: 1.1rem }

/* There are two other layouts, and no window gets both. */

/* Upright: in a narrow window that isn't a sideways phone, the controls go under the looms. */
@media (width <= 52rem) and (height > 40rem), (width <= 52rem) and (orientation: portrait) {
  .calling { grid-template-columns: minmax(0, 1fr) }
  .composer { top: auto; bottom: .5rem; gap: .4rem; padding: .7rem }
  .picker button, .sing { height: 2.6rem }
}

/* Sideways: the controls stay beside the looms, which shrink to fit the window's height. */
@media (height <= 40rem) and (orientation: landscape) {
  .calling { grid-template-columns: minmax(0, 1fr) clamp(12rem, 30%, 18rem); gap: .5rem }
  .calling .looms { gap: .25rem }
  .calling .loom { gap: .15rem; padding: .15rem .5rem .3rem; border-block-width: 2px }
  .calling .loom header { flex-wrap: nowrap; column-gap: .4rem; line-height: 1.2 }
  .calling .loom h2 { font-size: .85rem }
  .calling .loom header > :not(h2) { font-size: .72rem; white-space: nowrap }
  .calling .loom header p { overflow: hidden; text-overflow: ellipsis }
  .calling .warp { grid-template-columns: 1fr; gap: 2px }
  .calling .row-name, .composer .wide-only { display: none }
  .calling .knots { grid-column: 1; gap: 2px }
  .calling .looms .knots > * { height: clamp(1rem, 7svh, 2.4rem); border-radius: .3rem }
  .composer { gap: .4rem; padding: .5rem }
  .composer .words { --knot-size: 1.1rem; font-size: 1.4rem }
  .composer .waiting { overflow-wrap: anywhere }
  .picker { gap: .2rem }
  .picker button { min-width: 0; height: 2.6rem }
  .picker .knot { width: min(80%, 1.9rem) }
  .sing { min-width: 0; height: 2.6rem; padding-inline: .25rem; font-size: 1rem }
}

/* The rest go by how much room there is, in any layout, and undo nothing above. */

/* The controls stay in view if the window is tall enough that they won't hide the rows. */
@media (height > 40rem), (height > 32rem) and (orientation: portrait) {
  .composer { position: sticky }
}

/* In a short window, whatever the caller has no need of scrolls away, and names keep to one line. */
@media (height <= 40rem), (height <= 60rem) and (width <= 52rem) {
  .shell > header:has(~ main .calling), .host-requests:not(.yours):has(~ .shell .calling) { position: static }
  .calling :is(.looms, .loom) { grid-template-columns: minmax(0, 1fr) }
  .calling .loom h2 { max-width: 40%; overflow: hidden; text-overflow: ellipsis; white-space: nowrap }
}

/* In a narrow one, the controls take no spare height, and then the rows lose their names. */
@media (width <= 52rem) {
  .composer { min-height: 0 }
}

@media (width <= 40rem) {
  .calling .row-name { display: none }
}
