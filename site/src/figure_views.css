.stats dd small {
  display: inline;
  font-size: 1rem;
  font-weight: 400;
  letter-spacing: 0;
  color: var(--muted-foreground);
}
.causes > span {
  display: flex;
  align-items: center;
  gap: 0.5rem;
  font-size: 1.4rem;
  line-height: 1.6;
}
.causes.tied > span { font-size: 1rem; line-height: 1.3 }
.stats .causes small { display: block; line-height: 1.5 }

.blocks {
  display: table;
  width: 100%;
  table-layout: fixed;
  border-collapse: separate;
  border-spacing: 3px;
}
.blocks th, .blocks td {
  padding: 0.4rem 0.55rem;
  border: 0;
  vertical-align: top;
  white-space: normal;
}
.blocks tr > :first-child { width: 2.6rem; padding-inline: 0; vertical-align: middle }
.blocks tbody td {
  height: 3.3rem;
  border-radius: 6px;
  background: color-mix(in srgb, var(--cause) 15%, transparent);
  print-color-adjust: exact;
}
.blocks tbody td.unused {
  background: none;
  outline: 1px dashed var(--border);
  outline-offset: -1px;
}
.blocks small { display: block; line-height: 1.2; color: var(--muted-foreground) }

/* Where most had no crew, that matters more than who was missing. The marks sit on chips, so that
   their colors still read. */
.blocks tbody td.weak { color: white; background: #b91c1c }
.blocks .weak small { color: inherit }
.weak [role=img] { display: grid; padding: 2px; border-radius: 4px; background: var(--card) }

.top { display: flex; flex-wrap: wrap; align-items: center; gap: 0 0.2rem }
.top strong { margin-inline-end: auto }

@media (max-width: 40rem) {
  .blocks th, .blocks td { padding-inline: 0.3rem; font-size: 0.8rem }
  .blocks tr > :first-child { width: 2rem }
}

@media (forced-colors: active) {
  .blocks tbody td { outline: 1px solid CanvasText; outline-offset: -1px }
  .blocks tbody td.weak { forced-color-adjust: none; color: Canvas; background: CanvasText }
  .weak [role=img] { background: Canvas }
}
