.field {
  position: relative;
  height: 12.5rem;
  overflow: hidden;
  border-radius: var(--radius);
  background: #86674a;
  print-color-adjust: exact;
}

.crop, .drills { position: absolute; inset: 0; width: 100%; height: 100%; }

.drills {
  background:
    url(./crop.svg),
    repeating-linear-gradient(90deg, #0000 0 3px, #10280018 3px 4px);
}

/* A pass is drawn as its two tramlines. */
.pass {
  position: absolute;
  inset-block: 0;
  width: 24px;
  translate: -50%;
  border-inline: 3px solid #4a371d70;
}

.pass.crowded { width: 2px; border-inline-width: 1px; }

.tractor {
  position: absolute;
  top: 50%;
  left: 50%;
  width: 80px;
  max-width: none;
  translate: -50% -50%;
  filter: drop-shadow(1px 2px 1.5px #0006);
  transition: rotate 400ms;
}

.returning .tractor { rotate: 180deg; }
.tyres { fill: #23211d; }
.body { fill: #d23c24; }
.roof { fill: #fbf7ec; }

.spray {
  fill: none;
  stroke: #fff;
  stroke-width: 1.8;
  stroke-linecap: round;
  stroke-dasharray: 0 5;
}

.dimension {
  position: absolute;
  top: 0.9rem;
  left: 50%;
  display: flex;
  justify-content: center;
  align-items: center;
  height: 0.8rem;
  border-inline: 2px solid #fff;
  background: linear-gradient(#fff 0 0) center / 100% 2px no-repeat;
}

.dimension span {
  padding: 0 0.5rem;
  border-radius: 1rem;
  background: #fff;
  color: #1e2a18;
  font-size: 0.8rem;
  font-weight: 650;
  white-space: nowrap;
}

.stripe-mark {
  position: absolute;
  bottom: 0;
  height: 1.25rem;
  container-type: inline-size;
  border-radius: 4px 4px 0 0;
  background: var(--heavy);
  box-shadow: 0 0 0 1px #fffa;
  color: #fff;
  font-size: 0.72rem;
  font-weight: 650;
  line-height: 1.25rem;
  text-align: center;
}

.stripe-mark.thin { background: var(--thin); color: #3d2e00; }

@container (width < 2.1rem) {
  .stripe-mark span { display: none; }
}

@media (prefers-reduced-motion: reduce) {
  .tractor { transition: none; }
}

/* The verdict beside it is no taller than the pictures, and needs room for its warnings. */
@media screen and (width >= 56rem) {
  .field { height: 15.5rem; }
}

@media (width < 40rem) {
  .field { height: 9.5rem; }
  .pass { width: 16px; border-inline-width: 2px; }
  .tractor { width: 52px; }
}
