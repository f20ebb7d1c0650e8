.verdict { border-top: 4px solid var(--cause) }
.verdict.mistake { --cause: var(--border) }
.verdict h2 { font-size: 1.6rem; line-height: 1.2 }
.verdict hgroup p { display: flex; align-items: baseline; gap: 0.5rem; color: var(--foreground) }

.seats { display: grid; grid-template-columns: repeat(4, 1fr); gap: 0.5rem; margin: 0; padding: 0 }
.seats li {
  display: grid;
  align-content: start;
  margin: 0;
  padding: 0.6rem 0.75rem;
  border-radius: var(--radius);
  background: var(--secondary);
  overflow-wrap: anywhere;
}
.seats small { color: var(--muted-foreground) }

.timeline {
  display: grid;
  grid-template-columns: minmax(0, 17rem) minmax(4rem, 1fr) auto;
  column-gap: 1rem;
  margin: 0;
  padding: 0;
}
.timeline li {
  display: grid;
  grid-column: 1 / -1;
  grid-template-columns: subgrid;
  align-items: center;
  margin: 0;
}
.timeline .number { text-align: end }
.who {
  display: flex;
  flex-wrap: wrap;
  align-items: center;
  gap: 0.15rem 0.4rem;
  padding-block: 0.45rem;
  overflow-wrap: anywhere;
}
.rides .name, .rides .number { font-weight: 600 }
.skill { color: var(--foreground); background: color-mix(in srgb, var(--cause) 20%, transparent) }

.track { position: relative; display: grid; align-items: center; height: 100% }
.bar { min-width: 3px; height: 0.7rem; border-radius: 3px; background: var(--accent) }
.rides .bar { background: var(--muted-foreground) }
.complete { position: absolute; inset-block: 0; border-left: 2px dashed var(--primary-text) }

@media (max-width: 40rem) {
  .seats { grid-template-columns: 1fr 1fr }
  .timeline { grid-template-columns: minmax(0, 1.3fr) minmax(4rem, 1fr) auto; column-gap: 0.6rem }
}

@media (forced-colors: active) {
  .bar { forced-color-adjust: none; border: 1px solid CanvasText; background: none }
  .rides .bar { background: CanvasText }
}
