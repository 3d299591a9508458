@import "stet/look";

@palette { color: #2f6b34; gray: warm }

:root {
  --paper: light-dark(#f5f3ea, #141611);
  --thin: #f3d35b;
  --heavy: #0f4a3a;
  --heavy-mark: light-dark(#0f4a3a, #2f9577);
  --met: light-dark(#1c7236, #72d491);
  --missed: light-dark(#b3261e, #ff9187);
  --good-zone: light-dark(#4c9a4426, #6fc76426);
  --blank: light-dark(#fdf8e4, #2b2817);
  --estimate: light-dark(#8a5200, #f0b95e);
  --odd: light-dark(#6d28a8, #d3a6f7);
}

html, body { background: var(--paper); }

main { display: grid; gap: 1rem; max-width: 84rem; margin-inline: auto; padding: 0.75rem 1.25rem 3rem; }
main > * { min-width: 0; margin-block: 0; }

.cards { display: grid; grid-template-columns: minmax(0, 1fr); gap: 1rem; }
.card.stack { --gap: 0.85rem; }

.card > header { display: flex; flex-wrap: wrap; justify-content: space-between; align-items: start; gap: 0.75rem 1.5rem; }
.key { margin: 0; color: var(--muted-foreground); font-size: 0.82rem; }

/* An estimate is hatched wherever it appears. */
:is(td, span).estimated {
  background: repeating-linear-gradient(135deg, #e0a02030 0 3px, #0000 3px 6px);
  color: var(--estimate);
  font-style: italic;
  letter-spacing: -0.03em;
  print-color-adjust: exact;
}

/* An odd catch is bold and boxed, and has a diamond. */
td.odd { box-shadow: inset 0 0 0 1.5px var(--odd); font-weight: 700; print-color-adjust: exact; }

/* A run that's set aside is greyed and struck out, on the screen and on paper. */
.set-aside td { background-color: var(--muted); print-color-adjust: exact; }
.set-aside td :is(input, span) { color: var(--muted-foreground); text-decoration: line-through; }

span.estimated { padding-inline: 0.5em; }

.setting-0 { --setting: light-dark(#b9481f, #f4946c); }
.setting-1 { --setting: light-dark(#2563b0, #7db4f5); }
.setting-2 { --setting: light-dark(#1d7a4c, #68cf98); }
.setting-3 { --setting: light-dark(#8544ad, #cb9bea); }
.setting-4 { --setting: light-dark(#0d7585, #5ccbdc); }
.setting-5 { --setting: light-dark(#b52d6d, #f58dbb); }

.axis { position: relative; height: 1.4rem; color: var(--muted-foreground); font-size: 0.75rem; }
.axis span { position: absolute; top: 0.15rem; translate: -50%; white-space: nowrap; }

.legend { display: flex; flex-wrap: wrap; gap: 0.2rem 1.1rem; }
.legend > span { display: inline-flex; align-items: center; gap: 0.4rem; }
.swatch { width: 1.2rem; border-top: 2px solid var(--setting); }
.swatch.band { height: 0.7rem; border: 0; background: var(--good-zone); print-color-adjust: exact; }

.outlook { display: grid; grid-template-columns: minmax(0, 1fr) 16.5rem; gap: 1rem 1.5rem; }

main > footer { max-width: 56rem; }

@media (width < 40rem) {
  main { padding-inline: 0.6rem; }
  .card { padding: 0.8rem; }
}

@media (width < 56rem) {
  .outlook { grid-template-columns: minmax(0, 1fr); }
}

@page { margin: 10mm; }

@media print {
  html, body { background: none; }
  main { display: block; padding: 0; }
  main > * + * { margin-top: 0.75rem; }
  .card { break-inside: avoid; }
  .screen-only { display: none !important; }

  /* A table that's wider than upright A4 would have the browser shrink every page. */
  main :is(.standings, .workings) table { min-width: 0 !important; table-layout: auto; }
  main :is(.standings, .workings) :is(th, td, button) { white-space: normal; }
}
