h2 { margin: 0; overflow-wrap: anywhere; }
.ledger { max-width: 46rem; margin-block: 0.5rem; }
.every-width { max-width: 32rem; }
.workings { max-width: 52rem; }

@media screen {
  .every-width, .workings { max-height: 26rem; }
}

@media print {
  .figures:not(:has([open])), details:not([open]) { display: none; }
}
