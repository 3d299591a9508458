.variation { display: inline-block; min-width: 4.2rem; color: var(--missed); font-weight: 650; white-space: nowrap; }
.variation.met { color: var(--met); }
