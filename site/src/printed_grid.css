@media screen {
  .bands { display: none; }
}

/* The sizes are in points, so that they don't follow the browser's size of text. A short last band keeps the others' columns. */
table {
  --label: 44pt;
  width: calc(var(--label) + (100% - var(--label)) * var(--trays) / var(--fullest));
  margin: 0;
  table-layout: fixed;
  border-collapse: collapse;
  break-inside: avoid;
  font-size: 9pt;
  font-variant-numeric: tabular-nums;
}

table + table { margin-top: 12pt; }

tr > :global(:is(th, td)) { height: 14pt; padding: 0; border: 0; font-size: inherit; text-align: center; vertical-align: middle; }
tr > :global(:is(th, td)) { color: var(--foreground); white-space: normal; overflow-wrap: anywhere; }
th[scope="row"] { width: var(--label); color: var(--muted-foreground); font-weight: 500; text-align: start; }
th[scope="col"], tfoot :global(td) { font-weight: 650; }
th :global(small) { font-size: inherit; }
.set-aside :global(small) { display: block; color: var(--foreground); font-size: 8pt; font-weight: 650; line-height: 1.25; }

tbody td { border: 1px solid var(--border); }
tr > :global(.estimated) { color: var(--estimate); }
td.slip { color: var(--destructive); text-decoration: underline; }
