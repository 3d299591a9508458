td { position: relative; }

.entry {
  display: block;
  width: 100%;
  min-width: 0;
  height: 2rem;
  min-height: 0;
  padding: 0;
  border: 0;
  border-radius: 0;
  background: none;
  box-shadow: none;
  font: inherit;
  text-align: center;
  scroll-margin-inline: 7rem 3rem;
}

.entry.blank { background: var(--blank); }
.entry:focus { outline: 2px solid var(--primary); outline-offset: -2px; background: var(--card); }

.entry[aria-invalid="true"] {
  background: color-mix(in srgb, var(--destructive) 18%, transparent);
  box-shadow: inset 0 -2px var(--destructive);
}

/* A spilled tray shows its estimate in place of the x, except while it's being edited. */
.estimated .entry:not(:focus) { color: transparent; }
.entry:focus + .estimate { display: none; }
.estimate { position: absolute; inset: 0; display: grid; place-content: center; pointer-events: none; }

.odd-mark { position: absolute; top: 1px; right: 2px; color: var(--odd); font-size: 0.6rem; line-height: 1; pointer-events: none; }
