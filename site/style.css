@import "stet/look";

@palette { color: #2f6b34; gray: warm }

:root {
  --paper: light-dark(#f5f3ea, #141611);
  --thin: #f3d35b;
  --heavy: #0f4a3a;
}

html, body { background: var(--paper); }

main { display: grid; gap: 1rem; max-width: 84rem; margin-inline: auto; padding: 0.75rem 1.25rem 3rem; }
main > * { min-width: 0; }
