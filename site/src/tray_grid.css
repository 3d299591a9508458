.scroller { overflow-x: auto; }

table {
  --cell: calc(var(--characters) * 0.6em + 0.4em);
  width: 100%;
  min-width: calc(5rem + var(--trays) * var(--cell));
  table-layout: fixed;
  border-collapse: separate;
  border-spacing: 0;
  font-size: 0.78rem;
  font-variant-numeric: tabular-nums;
}

table :global(:is(th, td)) { padding: 0; border: 0; text-align: center; vertical-align: middle; white-space: nowrap; }

table tr > th:first-child {
  position: sticky;
  left: 0;
  z-index: 1;
  width: 5rem;
  background: var(--card);
  color: var(--muted-foreground);
  font-size: inherit;
  font-weight: 500;
  text-align: start;
}

.positions th { height: 1.6rem; color: var(--foreground); font-size: inherit; font-weight: 600; }
.positions :global(small) { color: var(--muted-foreground); font-size: 0.8em; }

.wheels button { display: grid; place-content: center; width: 100%; height: 1.6rem; min-height: 0; padding: 0; }
.tyre { width: 0.7rem; height: 1.1rem; border: 1px dashed var(--input); border-radius: 3px; opacity: 0.6; }
button:hover .tyre { border-style: solid; opacity: 1; }

[aria-pressed="true"] .tyre {
  border: 0;
  background: repeating-linear-gradient(var(--foreground) 0 3px, var(--muted-foreground) 3px 4px);
  opacity: 1;
  print-color-adjust: exact;
}

table .run :global(td) { height: 2rem; border: solid var(--border); border-width: 0 1px 1px 0; }
table .run:first-child :global(td) { border-top-width: 1px; }
table .run th { border-right: 1px solid var(--border); }
.run th span { display: inline-block; width: 3.2rem; line-height: 1.1; vertical-align: middle; }
.run th :global(small) { display: block; color: var(--foreground); font-size: 0.68rem; font-weight: 650; }
.run th button { width: 1.5rem; height: 1.5rem; min-width: 0; min-height: 0; padding: 0; vertical-align: middle; }
.averages :global(td) { height: 1.9rem; font-weight: 650; }

/* A phone zooms in on a field whose text is under 16 pixels. */
@media (pointer: coarse) {
  table { font-size: 1rem; }
}
