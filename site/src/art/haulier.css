[data-person="esperance"] {
  --skin: #86512f;
  --shirt: #d4452a;
  --trim: #f7c536;
  --trousers: #59303c;
  --frame: #a82c1b;
}
[data-person="deo"] {
  --skin: #7a482b;
  --shirt: #3f8bd0;
  --trim: #f6efdc;
  --trousers: #3b4252;
  --frame: #1f4f8a;
}
[data-person="claudine"] {
  --skin: #8d5834;
  --shirt: #2d5fb4;
  --trim: #8fe0d6;
  --trousers: #2f3350;
  --frame: #1f4f8a;
}
[data-person="gerard"] {
  --skin: #74452a;
  --shirt: #2f6ba6;
  --trim: #e6c885;
  --trousers: #6a5a42;
  --frame: #1f4f8a;
}

/* The fill covers the inner half of the line, so the parts of a limb share one outline. */
.skin, .shirt, .trim, .trousers, .shoe, .collar {
  stroke: var(--ink);
  stroke-width: 2.8;
  paint-order: stroke;
}
.skin { fill: var(--skin); }
.shirt { fill: var(--shirt); }
.trim { fill: var(--trim); }
.trousers { fill: var(--trousers); }
.far .trousers { fill: color-mix(in srgb, var(--trousers) 78%, black); }
.shoe { fill: #4b3222; }
.collar { fill: #f6efdc; stroke-width: 1.8; }
.print { fill: #fff6dc; stroke: var(--trim); stroke-width: 2.6; stroke-dasharray: 0.1 3.6; }
.zigzag { fill: none; stroke: var(--shirt); stroke-width: 2; }
.seam { fill: none; stroke: var(--ink); stroke-width: 0.8; }
.buttons { stroke: #f6efdc; stroke-width: 2.2; stroke-dasharray: 0 13; }

/* Each leg swings from the hip to where the other one began. */
.pushing :is(.near, .far) {
  transform-origin: -24px -108px;
  animation: stride 0.7s ease-in-out 8 alternate;
}
.pushing .near { --swing: -40deg; }
.pushing .far { --swing: 40deg; }

@keyframes stride { to { rotate: var(--swing); } }
