@import "stet/look";

@palette { color: #3d7a2a; gray: warm }

:root {
  --font-heading: "Iowan Old Style", "Palatino Linotype", Palatino, Charter, Georgia, serif;
}

/* The list of trials */
.trial-cards { display: grid; gap: 1rem; grid-template-columns: repeat(auto-fill, minmax(min(20rem, 100%), 1fr)) }
.trial-card > header { display: flex; gap: 1rem; align-items: start; justify-content: space-between }
.trial-card { position: relative }
.trial-card:hover { border-color: var(--primary) }
.trial-card h2 a { color: inherit; text-decoration: none; overflow-wrap: anywhere }
.trial-card h2 a::after { content: ""; position: absolute; inset: 0 }

/* A trial's heading */
.trial-heading h1 { overflow-wrap: anywhere }
.section { --gap: 1.5rem; grid-template-columns: minmax(0, 1fr) }
.section > * { --gap: initial }
.refusal { max-width: 40rem; margin: 2rem auto }
.refusal h1 { font-size: 1.3rem }

/* Signing in */
.doorway { display: grid; gap: 2rem 4rem; grid-template-columns: repeat(auto-fit, minmax(min(19rem, 100%), 1fr)); place-content: center; align-items: center; max-width: 58rem; min-height: 100dvh; margin-inline: auto; padding: 1.5rem }
.doorway > :first-child > svg { width: 3.5rem; height: 3.5rem; color: var(--primary-text) }
.doorway > :first-child > h1 { font-size: 2.6rem; line-height: 1.1 }
.doorway > :first-child > p { font-size: 1.15rem; color: var(--muted-foreground) }
.sign-in { width: 100%; max-width: 24rem; margin-inline: auto }
.signed-out { visibility: hidden }
.sign-in-again { width: 26rem; border: 0; background: none; box-shadow: none }
.sign-in-again[open] { display: grid; gap: 1rem }
.sign-in-again > .row { order: -1 }
.sign-in-again::backdrop { background: var(--background) }
fieldset[name=code] { display: contents }
