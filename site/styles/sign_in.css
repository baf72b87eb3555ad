/* Signing in */
.doorway {
  display: grid;
  gap: 2rem 4rem;
  grid-template-columns: repeat(auto-fit, minmax(min(19rem, 100%), 1fr));
  place-content: center;
  align-items: center;
  max-width: 58rem;
  min-height: 100dvh;
  margin-inline: auto;
  padding: 1.5rem;
}
.doorway > :first-child > svg { width: 3.5rem; height: 3.5rem; color: var(--primary-text) }
.doorway > :first-child > h1 { font-size: 2.6rem; line-height: 1.1 }
.doorway > :first-child > p { font-size: 1.15rem; color: var(--muted-foreground) }
.account { align-items: start }
.sign-in { width: 100%; max-width: 24rem; margin-inline: auto }
.signed-out { visibility: hidden }
.sign-in-again { width: 26rem; border: 0; background: none; box-shadow: none }
.sign-in-again[open] { display: grid; gap: 1rem }
.sign-in-again > .row { order: -1 }
.sign-in-again::backdrop { background: var(--background) }
fieldset[name=code] { display: contents }
