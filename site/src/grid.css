.tube {
  position: relative;
  height: 4.5rem;
  width: min(62%, 2rem);
  margin-inline: auto;
  overflow: hidden;
  border-radius: 2px 2px 0.7rem 0.7rem;
  background: var(--muted);
  print-color-adjust: exact;
}

.level { position: absolute; inset: 0; transition: top 200ms; }
.level:not(.estimated) { background: var(--setting, var(--primary)); }
.level.estimated { background: repeating-linear-gradient(135deg, var(--estimate) 0 2px, #0000 2px 5px); }

/* Each printed band has its own tubes. */
@media print {
  .tube { height: 28pt; }
}
