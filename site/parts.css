/* Small parts that several screens use. */
.loom :is(h2, p), .turn p, .song :is(h2, p), .invite p, .tile :is(h2, p), .start p { max-width: none; margin-block: 0 }
h1, h2, .who { overflow-wrap: anywhere }
.eyebrow { color: var(--primary-text); font-size: .8rem; font-weight: 600; letter-spacing: .08em; text-transform: uppercase }
.tiles { display: grid; grid-template-columns: repeat(auto-fill, minmax(15rem, 1fr)); gap: 1rem; padding: 0; list-style: none }
.tile { display: grid; gap: .5rem; align-content: start; height: 100%; color: inherit; text-decoration: none }
.tile:hover { border-color: var(--primary) }
.tiles + .columns { margin-top: 2rem }
.apprentice { display: grid; flex: none; place-items: center; width: 2rem; height: 2rem; border-radius: 50%; background: var(--muted); color: var(--muted-foreground) }
.choice:has(:checked), .picker [aria-pressed=true] { border-color: var(--primary); box-shadow: 0 0 0 1px var(--primary); background: color-mix(in srgb, var(--primary) 8%, var(--card)) }
