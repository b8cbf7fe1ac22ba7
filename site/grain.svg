<svg xmlns="http://www.w3.org/2000/svg" width="360" height="360">
  <!-- The specks of paper that a wax crayon skips over. -->
  <filter id="tooth" x="0" y="0" width="1" height="1" color-interpolation-filters="sRGB">
    <feTurbulence type="fractalNoise" baseFrequency="0.42 0.85" numOctaves="3" seed="7" stitchTiles="stitch"/>
    <feColorMatrix values="0 0 0 0 1  0 0 0 0 0.98  0 0 0 0 0.9  1.7 0 0 0 -0.86"/>
  </filter>
  <rect width="360" height="360" filter="url(#tooth)"/>
</svg>
