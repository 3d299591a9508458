.width-chart { padding-left: 2.4rem; font-size: 0.75rem; print-color-adjust: exact; }

.plot { position: relative; height: 14rem; cursor: col-resize; user-select: none; }
svg { display: block; width: 100%; height: 100%; }
svg * { vector-effect: non-scaling-stroke; stroke-linejoin: round; stroke-linecap: round; }
rect { fill: var(--good-zone); }
line { stroke: var(--border); }
polyline { fill: none; stroke: var(--setting); stroke-width: 1.75; }
polyline.selected { stroke-width: 3.5; }

.tick { position: absolute; right: calc(100% + 0.4rem); translate: 0 -50%; color: var(--muted-foreground); }
.target { position: absolute; right: 0.4rem; padding-top: 0.1rem; color: var(--met); font-weight: 650; }
.chosen { position: absolute; inset-block: 0; border-left: 1.5px dashed var(--foreground); }

.lane { position: relative; height: 0.6rem; margin-top: 0.35rem; border-radius: 1rem; background: var(--muted); }
.lane div { position: absolute; inset-block: 0; border-radius: 1rem; background: var(--setting); }
.lane b { position: absolute; top: 50%; right: calc(100% + 0.4rem); translate: 0 -50%; color: var(--setting); }

@media (width < 40rem) {
  .axis span:nth-child(odd) { display: none; }
}
