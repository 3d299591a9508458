.odd-list { font-size: 0.875rem; }
.odd-list:empty { position: absolute; }
p, ul { margin: 0; }
ul { margin-block: 0.2rem; padding-inline-start: 1.1rem; }
li { margin: 0; }
b { color: var(--odd); }
