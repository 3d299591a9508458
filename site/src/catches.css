.fields { display: flex; flex: 0 1 29rem; gap: 0.6rem; }
.fields label { flex: none; width: 5.2rem; gap: 0.15rem; font-size: 0.8rem; }
.fields .name { flex: 1; min-width: 0; }
.fields :global(input) { width: 100%; min-width: 0; }

footer { display: flex; justify-content: space-between; margin: 0; flex-wrap: wrap; align-items: center; gap: 0.5rem 1rem; }
footer .key { flex: 1 1 20rem; }

.checks { display: grid; grid-template-columns: minmax(0, 1fr); align-items: start; gap: 0.85rem 2.5rem; }

.flaws { margin: 0; padding: 0; list-style: none; color: var(--estimate); font-size: 0.875rem; }
.flaws:empty { position: absolute; }

@media (width >= 64rem) {
  .checks { grid-template-columns: 36rem minmax(0, 1fr); }
}

@media (width < 40rem) {
  footer .key { order: 1; }
}
