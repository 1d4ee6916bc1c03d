/* Requests to host stay in view, since the host has only two minutes to notice one. */
.host-requests { position: sticky; top: 0; z-index: 20; display: grid; gap: .25rem; max-height: 50dvh; padding: .25rem; overflow-y: auto; background: var(--background) }
.host-requests + .shell > header { position: static }
.host-requests .alert { display: flex; flex-wrap: wrap; align-items: center; justify-content: end; gap: .5rem; max-width: none; margin: 0 }
.host-requests .alert > button { position: sticky; bottom: .25rem }
.host-requests ul { display: grid; flex: 1 1 16rem; gap: .5rem; margin: 0; padding: 0; list-style: none }
.host-requests li { --gap: .5rem; justify-content: end; max-width: none; margin: 0 }
.host-requests p { flex: 1 1 11rem; max-width: none; margin: 0 }
.host-requests time { font-variant-numeric: tabular-nums }

/* Nothing behind a dialog can be pressed, so one that's read at length shows them in the page's place. */
dialog .host-requests { margin-bottom: 1rem; padding: 0 }
.host-requests:has(~ * .host-requests) { visibility: hidden }
