@import "stet/look";
@import "./looms.css";
@import "./round.css";
@import "./rugs.css";
@import "./commissions.css";
@import "./high_contrast.css";

/* Madder, the red of old carpets. The build works out the page's other colors from it. */
@palette { color: #a8322d; gray: warm }

:root { --font-heading: "Iowan Old Style", "Palatino Linotype", Palatino, Georgia, "Liberation Serif", serif }

.account { max-width: 28rem }

.sign-in { width: 100%; max-width: 24rem; margin-inline: auto }
.signed-out { visibility: hidden }
.sign-in-again { width: 26rem; border: 0; background: none; box-shadow: none }
.sign-in-again[open] { display: grid; gap: 1rem }
.sign-in-again > .row { order: -1 }
.sign-in-again::backdrop { background: var(--background) }
fieldset[name=code] { display: contents }

/* Small parts that several screens use. */
.loom :is(h2, p), .turn p, .song :is(h2, p), .invite p, .tile :is(h2, p), .start p { max-width: none; margin-block: 0 }
h1, h2, .who { overflow-wrap: anywhere }
.eyebrow { color: var(--primary-text); font-size: .8rem; font-weight: 600; letter-spacing: .08em; text-transform: uppercase }
.tiles { display: grid; grid-template-columns: repeat(auto-fill, minmax(15rem, 1fr)); gap: 1rem; padding: 0; list-style: none }
.tile { display: grid; gap: .5rem; align-content: start; height: 100%; color: inherit; text-decoration: none }
.tile:hover { border-color: var(--primary) }

.tiles + .columns { margin-top: 2rem }
.people li { align-items: center; gap: .6rem }

/* Requests to host stay in view, since the host has only two minutes to notice one. */
.host-requests { position: sticky; top: 0; z-index: 20; display: grid; gap: .25rem; max-height: 50dvh; padding: .25rem; overflow-y: auto; background: var(--background) }
.host-requests + .shell > header { position: static }
.host-requests .alert { display: flex; flex-wrap: wrap; align-items: center; justify-content: end; gap: .5rem; max-width: none; margin: 0 }
.host-requests .alert > button { position: sticky; bottom: .25rem }
.host-requests ul { display: grid; flex: 1 1 16rem; gap: .5rem; margin: 0; padding: 0; list-style: none }
.host-requests li { --gap: .5rem; justify-content: end; max-width: none; margin: 0 }
.host-requests p { flex: 1 1 11rem; max-width: none; margin: 0 }
.host-requests time { font-variant-numeric: tabular-nums }

/* Nothing behind a dialog can be pressed, so one that's read at length shows them in the page's place. */
dialog .host-requests { margin-bottom: 1rem; padding: 0 }
.host-requests:has(~ * .host-requests) { visibility: hidden }

/* Invitations. */
.invitation { display: grid; justify-items: center; gap: 1rem; max-width: 28rem; margin: 2rem auto; text-align: center }
.invitation > * { margin: 0 }
.invite { display: grid; gap: .5rem; padding: 1rem; border: 1px dashed var(--input); border-radius: var(--radius); text-align: center }
.invite code { background: none; border: 0; font-size: 1.25rem; font-weight: 600; letter-spacing: .02em; user-select: all }

/* The welcome, and the rules. */
.welcome { display: grid; grid-template-columns: minmax(0, 1fr) 24rem; align-items: center; gap: 2rem 4rem; padding-top: 1rem }
.pitch h1 { margin-block: .25rem; font-size: clamp(2rem, 5vw, 3.4rem); line-height: 1.1 }
.pitch h1 + p { margin-bottom: 1.5rem; color: var(--muted-foreground); font-size: 1.15rem }
.how { display: grid; grid-template-columns: repeat(auto-fit, minmax(14rem, 1fr)); gap: 1.5rem; padding: 0; list-style: none }
.how li { margin: 0 }
.how h3 { margin-block: .75rem .25rem }
.how .loom { padding: .6rem }
.how .knots { grid-column: 1 }
dialog.rules { width: 58rem }

@media (max-width: 52rem) {
  .welcome { grid-template-columns: minmax(0, 1fr); padding-top: 0 }
}
