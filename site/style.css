@import "stet/look";

/* Fire-engine red. The build works out the page's other colors from it. */
@palette { color: #b91c1c; gray: warm }

.list > li { align-items: center }
.own-account { color: var(--muted-foreground); text-decoration: none; flex-wrap: nowrap }
.own-name { max-width: 12rem; overflow: hidden; text-overflow: ellipsis; white-space: nowrap }

/* A heading or a refusal may hold a name or a place, which can be one long word. */
h1, h2, #notices { overflow-wrap: anywhere }

.person { display: inline-flex; align-items: center; gap: 0.6rem }
.two-lines small { display: block; color: var(--muted-foreground) }

/* On a tablet, the links are in the top bar and leave no room for names. */
@media (48rem < width < 68rem) {
  .unless-tight { display: none }
}

/* How many things wait behind a link in the bar. */
.count {
  min-width: 1.15rem;
  padding-inline: 0.3rem;
  border-radius: 1rem;
  color: var(--primary-foreground);
  background: var(--primary);
  font-size: 0.72rem;
  font-weight: 600;
  line-height: 1.15rem;
  text-align: center;
}

@media (max-width: 48rem) {
  nav a { position: relative }
  nav .count { position: absolute; top: 0.15rem; left: calc(50% + 0.4rem) }
}

/* A tooltip may have several lines. */
.lines { white-space: pre-line }

/* A main column with a narrower one beside it. On a phone, the aside comes after the first item. */
.with-aside {
  display: grid;
  grid-template-columns: minmax(0, 1fr);
  gap: 1.25rem;
  align-items: start;
}
@media (min-width: 58rem) {
  .with-aside { grid-template: auto 1fr / minmax(0, 1fr) 21rem }
  .with-aside > aside { grid-area: 1 / 2 / 3 }
}

/* Each cause has a color and a shape. */
.cause-driver { --cause: light-dark(#1769c4, #5ea8ff); --shape: circle(48%) }
.cause-leader {
  --cause: light-dark(#dd8500, #ffb938);
  --shape: polygon(50% -6%, 106% 50%, 50% 106%, -6% 50%);
}
.cause-driver_and_leader {
  --cause: light-dark(#c2257f, #f472b6);
  --shape: polygon(50% 0, 104% 96%, -4% 96%);
}
.cause-driver_or_leader {
  --cause: light-dark(#6d3fc0, #b49bff);
  --shape: polygon(-4% 4%, 104% 4%, 50% 100%);
}
.cause-others { --cause: light-dark(#0a9371, #34d3a5); --shape: inset(8% round 12%) }
.cause-nobody { --cause: light-dark(#78716c, #a8a29e); --shape: circle(36%) }
.cause-no_arrivals { --cause: light-dark(#78716c, #a8a29e); --shape: circle(48%) }

/* `gap` in spread.stet has to match this size. */
.mark {
  display: inline-block;
  flex: none;
  width: 0.8rem;
  height: 0.8rem;
  background: var(--cause);
  clip-path: var(--shape);
  print-color-adjust: exact;
}
.mark.cause-no_arrivals {
  border: 2px solid var(--cause);
  border-radius: 50%;
  background: var(--card);
}

/* Forced colors take away every fill, so each one that means something opts out. A mark keeps its
   hue, but leans to the color of text. "No wait" gets a shape that doesn't rest on its size. */
@media (forced-colors: active) {
  .mark { forced-color-adjust: none; background: color-mix(in srgb, var(--cause) 70%, CanvasText) }
  .mark.cause-no_arrivals { border-color: CanvasText; background: Canvas }
  .cause-nobody {
    --shape: polygon(32% 0, 68% 0, 68% 32%, 100% 32%, 100% 68%, 68% 68%, 68% 100%, 32% 100%,
      32% 68%, 0 68%, 0 32%, 32% 32%);
  }
}

.cause-label { display: inline-flex; align-items: center; gap: 0.5rem }

.language {
  display: flex;
  align-items: center;
  justify-content: center;
  gap: 0.4rem;
  color: var(--muted-foreground);
}

/* Signing in */
.doorway { display: grid; min-height: 100dvh; grid-template-rows: auto 1fr }
.doorway > header {
  display: grid;
  align-content: center;
  gap: 0.75rem;
  padding: clamp(1.5rem, 6vw, 5rem);
  color: white;
  background: linear-gradient(160deg, #b91c1c, #6b1010);
}
.doorway > header svg { width: 3rem; height: 3rem }
.doorway > header p { margin: 0; max-width: 26rem; font-size: 1.15rem }
.doorway > header .name { font-size: 2.5rem; font-weight: 700; line-height: 1.1 }
.doorway > div { width: min(100%, 27rem); margin: 0 auto auto; padding: 1.5rem }
@media (min-width: 52rem) {
  .doorway { grid-template: 1fr / 1fr 1fr }
  .doorway > div { margin: auto }
}

.sign-in { width: 100%; max-width: 24rem; margin-inline: auto }
.signed-out { visibility: hidden }
.sign-in-again { width: 26rem; border: 0; background: none; box-shadow: none }
.sign-in-again[open] { display: grid; gap: 1rem }
.sign-in-again > .row { order: -1 }
.sign-in-again::backdrop { background: var(--background) }
fieldset[name=code] { display: contents }
