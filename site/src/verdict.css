.verdict { display: flex; flex-direction: column; gap: 0.6rem; }
.verdict > div + div { padding-top: 0.55rem; border-top: 1px solid var(--border); }

h2 { margin: 0 0 0.15rem; color: var(--muted-foreground); font-size: 0.82rem; font-weight: 600; letter-spacing: 0; }
p { margin: 0; }

.evenness { --tone: var(--missed); }
.evenness.met { --tone: var(--met); }

.score {
  color: var(--tone);
  font-size: 3rem;
  font-weight: 750;
  font-variant-numeric: tabular-nums;
  letter-spacing: -0.03em;
  line-height: 1.05;
}

.outcome { display: flex; align-items: center; gap: 0.35rem; color: var(--tone); font-weight: 600; }
.verdict > div.warnings { padding: 0.3rem 0.5rem; border: 1px solid var(--estimate); border-radius: var(--radius); color: var(--estimate); font-size: 0.82rem; line-height: 1.3; }
.verdict > div.warnings:empty { position: absolute; padding: 0; border: 0; }

.widths p { font-size: 1.15rem; font-weight: 700; }

/* A ragged pattern can have dozens of stripes, which mustn't push the grid about. */
@media screen {
  .stripes { max-height: 12rem; overflow-y: auto; }
}

@media screen and (width >= 56rem) {
  .verdict { height: 0; min-height: 100%; }
}

ul { display: grid; gap: 0.3rem; margin: 0; padding: 0; list-style: none; font-size: 0.85rem; line-height: 1.3; }
li { padding-left: 0.55rem; border-left: 5px solid var(--heavy-mark); }
li.thin { border-color: var(--thin); }

.start { margin-top: 0.75rem; }
.basis { margin-top: auto; }
.basis b { color: var(--estimate); }
