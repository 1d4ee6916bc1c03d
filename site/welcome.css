/* The welcome, and the rules. */
.welcome { display: grid; grid-template-columns: minmax(0, 1fr) 24rem; align-items: center; gap: 2rem 4rem; padding-top: 1rem }
.pitch h1 { margin-block: .25rem; font-size: clamp(2rem, 5vw, 3.4rem); line-height: 1.1 }
.pitch h1 + p { margin-bottom: 1.5rem; color: var(--muted-foreground); font-size: 1.15rem }
.how { display: grid; grid-template-columns: repeat(auto-fit, minmax(14rem, 1fr)); gap: 1.5rem; padding: 0; list-style: none }
.how li { margin: 0 }
.how h3 { margin-block: .75rem .25rem }
.how .loom { padding: .6rem }
.how .knots { grid-column: 1 }
dialog.rules { width: 58rem }

@media (max-width: 52rem) {
  .welcome { grid-template-columns: minmax(0, 1fr); padding-top: 0 }
}
