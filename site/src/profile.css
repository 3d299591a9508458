.profile { position: relative; height: 7.5rem; margin-top: 0.4rem; border-bottom: 1px solid var(--input); }
.profile p { padding-top: 3rem; text-align: center; }
svg { display: block; width: 100%; height: 100%; }
svg * { vector-effect: non-scaling-stroke; stroke-linejoin: round; }

rect.band { fill: var(--good-zone); }
polygon { fill: var(--setting); fill-opacity: 0.07; stroke: var(--setting); stroke-opacity: 0.7; }
polygon.own { fill-opacity: 0.22; stroke-opacity: 1; stroke-width: 1.5; }
polygon.mirrored { stroke-dasharray: 4 3; }
polyline { fill: none; stroke: var(--foreground); stroke-width: 2.5; }

.swatch.total { border-top: 3px solid var(--foreground); }
.swatch.mirrored { border-top-style: dashed; }
