<svg xmlns="http://www.w3.org/2000/svg" width="200" height="200">
  <filter id="leaves" x="0" y="0" width="1" height="1">
    <feTurbulence type="fractalNoise" baseFrequency="0.7 0.22" numOctaves="2" stitchTiles="stitch"/>
    <feColorMatrix values="0 0 0 0 0.02  0 0 0 0 0.06  0 0 0 0 0  0.7 0 0 0 -0.27"/>
  </filter>
  <rect width="200" height="200" filter="url(#leaves)"/>
</svg>
