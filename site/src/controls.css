.controls { display: flex; flex-wrap: wrap; align-items: center; gap: 0.75rem 1.75rem; }
.width { display: flex; flex: 1 1 18rem; align-items: center; gap: 0.75rem; }
.width label { white-space: nowrap; }
.width input { flex: 1; min-width: 0; }
.limits { display: flex; flex-wrap: wrap; gap: 0.5rem 1rem; }
.limits label { display: flex; align-items: center; gap: 0.5rem; white-space: nowrap; }
.limits .input { width: 5.4rem; }
.limits :global(input) { width: 100%; min-width: 0; }

output {
  min-width: 3.6rem;
  font-size: 1.15rem;
  font-weight: 700;
  font-variant-numeric: tabular-nums;
  white-space: nowrap;
}

@media (width < 40rem) {
  .segmented { display: flex; width: 100%; }
  .segmented button { flex: 1; }
  .limits { flex-wrap: nowrap; width: 100%; }
  .limits label { display: grid; flex: 1; gap: 0.15rem; font-size: 0.8rem; }
  .limits .input { width: 100%; }
}
