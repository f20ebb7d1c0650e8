@import "stet/look";

/* Fire-engine red. The build works out the page's other colors from it. */
@palette { color: #b91c1c; gray: warm }

.brand svg { color: var(--primary-text) }
.own-account { color: var(--muted-foreground); text-decoration: none; flex-wrap: nowrap }

.person { display: inline-flex; align-items: center; gap: 0.6rem }
.two-lines small { display: block; color: var(--muted-foreground) }

/* A tooltip may have several lines. */
.lines { white-space: pre-line }

/* Signing in */
.doorway { display: grid; min-height: 100dvh; grid-template-rows: auto 1fr }
.doorway > header {
  display: grid;
  align-content: center;
  gap: 0.75rem;
  padding: clamp(1.5rem, 6vw, 5rem);
  color: white;
  background: linear-gradient(160deg, #b91c1c, #6b1010);
}
.doorway > header svg { width: 3rem; height: 3rem }
.doorway > header p { max-width: 26rem; font-size: 1.15rem }
.doorway > header .name { font-size: 2.5rem; font-weight: 700; line-height: 1.1 }
.doorway > div { width: min(100%, 27rem); margin: 0 auto auto; padding: 1.5rem }
@media (min-width: 52rem) {
  .doorway { grid-template: 1fr / 1fr 1fr }
  .doorway > div { margin: auto }
}

.sign-in { width: 100%; max-width: 24rem; margin-inline: auto }
.signed-out { visibility: hidden }
.sign-in-again { width: 26rem; border: 0; background: none; box-shadow: none }
.sign-in-again[open] { display: grid; gap: 1rem }
.sign-in-again > .row { order: -1 }
.sign-in-again::backdrop { background: var(--background) }
fieldset[name=code] { display: contents }
