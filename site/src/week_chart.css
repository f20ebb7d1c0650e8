.legend { display: flex; flex-wrap: wrap; align-items: center; gap: 0.25rem }
.legend > span { margin-inline-end: 0.35rem }
.legend button { color: var(--foreground) }

.status-legend {
  display: flex;
  flex-wrap: wrap;
  gap: 0.15rem 1.25rem;
  margin: -0.5rem 0 0;
  padding: 0;
  color: var(--muted-foreground);
  font-size: 0.85rem;
}
.status-legend li { display: flex; align-items: baseline; gap: 0.5rem; margin: 0 }
.sample {
  flex: none;
  width: 0.8rem;
  height: 0.8rem;
  background: var(--foreground);
  print-color-adjust: exact;
}

/* Stripes leave a mark its color and shape. An outline wouldn't do, since that means no arrivals. */
.provisional :global(.mark), .sample.provisional {
  mask-image: repeating-linear-gradient(135deg, #000 0 2.6px, rgb(0 0 0 / 12%) 2.9px 4px, #000 4.3px);
}

/* The panels share their rows, so the lanes are equally high and the axes line up. */
.week {
  display: grid;
  grid-template-columns: repeat(7, minmax(0, 1fr));
  column-gap: 0.6rem;
  padding-inline-start: 3.6rem;

  /* A panel has this much beyond each midnight, so that no dot sticks out of it. */
  --edge: 0.45rem;
}
.day { display: grid; grid-row: span 4; grid-template: subgrid / minmax(0, 1fr) }
.day h3 { margin: 0 0 0.4rem; font-size: 0.9rem; text-align: center }
.day h3::first-letter { text-transform: uppercase }

.lane, .plot {
  position: relative;
  isolation: isolate;
  border-inline: var(--edge) solid transparent;
  print-color-adjust: exact;
}
.lane {
  min-height: max(2.4rem, calc(var(--layers) * 0.9rem + 1rem));
  margin-bottom: 0.9rem;
  border-radius: 4px;
  background: var(--destructive-soft);
}

/* The night, from 20:00 to 08:00, is shaded. */
.plot {
  --night: light-dark(var(--muted), rgb(0 0 0 / 35%));
  height: 19rem;
  background: linear-gradient(to right, var(--night) 33.3%, transparent 33.3% 83.3%, var(--night) 83.3%);
  background-clip: padding-box;
  border-color: var(--night);
}
.level { position: absolute; inset-inline: calc(-1 * var(--edge)); border-top: 1px solid var(--border) }

.axis, .hours { font-size: 0.75rem; color: var(--muted-foreground) }
.axis {
  position: absolute;
  top: 50%;
  right: calc(100% + 0.5rem);
  width: 3.6rem;
  translate: 0 -50%;
  line-height: 1.15;
  text-align: end;
}
.lane .axis { margin-right: var(--edge); color: var(--destructive); font-weight: 600 }
.hours { display: grid; grid-template-columns: repeat(4, minmax(0, 1fr)); margin-inline: var(--edge) }
.hours span { padding: 0.3rem 0 0 0.15rem; border-left: 1px solid var(--border) }

/* A dot isn't a layer of its own, so every face is above every dot's margin for a finger. */
.dot { position: absolute; margin: -0.4rem; border-radius: 50% }
.plot .dot { left: calc(var(--across) + var(--shift-across)); bottom: calc(var(--up) + var(--shift-up)) }
.lane .dot { left: var(--across); bottom: calc(0.95rem + var(--layer) * 0.9rem) }
.dot::before { content: ""; position: absolute; inset: -2px; border-radius: 50% }
.face {
  position: relative;
  z-index: 1;
  display: grid;
  border-radius: 50%; /* so that a dot's corners don't take its neighbors' taps */
  filter: drop-shadow(0 0 0.6px var(--card)) drop-shadow(0 0 0.6px var(--card));
  transition: opacity 0.15s;
}
.dot:hover .face, .dot:focus-visible .face { z-index: 2 }

/* Only the mark grows, and it takes no taps, since it would cover its neighbors. */
.dot :global(.mark) { pointer-events: none; transition: scale 0.15s }
.dot:hover :global(.mark), .dot:focus-visible :global(.mark) { scale: 1.4 }
.dot.faded .face { opacity: 0.15 }

@media screen and (width >= 64rem) {
  .day:not(:first-child) .axis { display: none }
}

/* Where seven panels would be too narrow for their hours, each day gets the whole width. */
@media print, (width < 64rem) {
  .week { grid-template-columns: minmax(0, 1fr); padding-inline-start: 3.3rem }
  .day h3 { margin-top: 1rem; text-align: start }
  .plot { height: 7rem } /* `on_paper` in plot_size.stet has to match. */
  .dot::before { inset: -6px }
}

@media (forced-colors: active) {
  /* The look would fill a pressed button, and hide its mark. */
  .legend [aria-pressed=true] {
    color: CanvasText;
    background: Canvas;
    box-shadow: inset 0 0 0 3px Highlight;
  }
  .sample, .plot, .lane { forced-color-adjust: none }
  .axis, .dot { forced-color-adjust: auto }
  .sample { background: CanvasText }
  .plot { --night: color-mix(in srgb, CanvasText 18%, Canvas) }
  .level { border-color: color-mix(in srgb, CanvasText 45%, Canvas) }
  .lane { background: none; outline: 1px solid CanvasText; outline-offset: -1px }
  .face { --card: Canvas }
}
