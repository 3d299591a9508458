h2 { margin: 0; overflow-wrap: anywhere; }
.ledger { max-width: 46rem; margin-block: 0.5rem; }

@media screen and (width >= 64rem) {
  .folds { display: grid; grid-template-columns: 24rem minmax(0, 1fr); align-items: start; gap: 2.5rem; }
}

@media screen {
  .every-width, .workings { max-height: 27.2rem; }
}

@media print {
  .figures:not(:has([open])), details:not([open]) { display: none; }
}
