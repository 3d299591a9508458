.setting-tabs { display: flex; align-items: center; gap: 0.5rem; }
.setting-tabs :global([role="tablist"]) { flex: 1; min-width: 0; margin: 0; }
.setting-tabs > button { flex: none; }

.setting-name { display: inline-flex; align-items: center; gap: 0.45rem; max-width: 100%; }
.title { max-width: 16rem; overflow: hidden; text-overflow: ellipsis; white-space: nowrap; }

.letter {
  display: grid;
  flex: none;
  place-content: center;
  width: 1.3rem;
  height: 1.3rem;
  border-radius: 50%;
  background: var(--setting);
  color: var(--card);
  font-size: 0.75rem;
  font-weight: 700;
  print-color-adjust: exact;
}

.tab-score { min-width: 4.2rem; font-size: 0.85rem; text-align: start; }

@media (width < 40rem) {
  .setting-tabs .title { max-width: 7rem; }
  .tab-score { display: none; }
}

@media print {
  .setting-tabs :global([role="tablist"]) { flex-wrap: wrap; }
  .title { min-width: 5.5rem; white-space: normal; overflow-wrap: anywhere; }
}
