header { display: flex; flex-wrap: wrap; align-items: center; gap: 0.5rem 1.5rem; }
hgroup { display: block; }
h1 { display: flex; align-items: center; gap: 0.45rem; margin: 0; color: var(--primary-text); font-size: 1.45rem; }
hgroup p { margin: 0; font-size: 0.82rem; }

.test-name { flex: 1 1 15rem; width: auto; min-width: 0; font-weight: 600; }
.test-name:not(:hover, :focus) { border-color: var(--border); }

.buttons { display: flex; flex-wrap: wrap; align-items: center; gap: 0.25rem; }

@media (width < 40rem) {
  .buttons { flex: 1 1 100%; justify-content: space-between; gap: 0; }
  .buttons > :global(*) { padding-inline: 0.5rem; }
  .buttons > .primary :global(svg) { display: none; }
}
