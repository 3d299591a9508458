:global(.own-figures small) { display: block; color: var(--estimate); font-size: 0.75rem; font-weight: 650; line-height: 1; }
.buttons { display: grid; grid-template-columns: 1fr 1fr; gap: 0.4rem; }

:global(main .own-figures table) { min-width: 0 !important; table-layout: auto; }
:global(main .own-figures thead *) { white-space: normal; }
:global(main .own-figures :is(th, td)) { padding-inline: 0.25rem; }
:global(main .own-figures td button) { width: 100%; padding-inline: 0; font-size: 0.8rem; }

/* All five columns fit across a phone, with one button above the other. */
@media (width < 40rem) {
  :global(main .own-figures :is(th, td)) { font-size: 0.8rem; }
  :global(main .own-figures th:first-child) { width: 3.75rem; }
  :global(main .own-figures tr > :last-child) { width: 5.5rem !important; }
  .buttons { grid-template-columns: 1fr; gap: 0.25rem; padding-block: 0.4rem; }
}

@media print {
  :global(main .own-figures tr > :last-child) { display: none; }
  :global(main .own-figures) { max-width: 30rem; }
}
