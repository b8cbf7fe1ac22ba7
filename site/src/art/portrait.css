.head { stroke: var(--ink); stroke-width: 1.2; }
.skin { fill: var(--skin); }
.glow { fill: none; stroke: #e9a872; stroke-opacity: 0.22; stroke-width: 4; }
.feature { fill: none; stroke: #24150c; }
.fine { stroke-width: 0.9; }
.lip { fill: #5f3020; stroke: none; }
.hair { fill: #231a17; }
.beard { fill: #c5beb2; stroke: none; }
.trim { fill: var(--trim); }
.fold { fill: none; stroke: var(--shirt); stroke-width: 2.4; }
.band { fill: none; stroke: var(--trim); stroke-width: 3.5; }
.earring { fill: none; stroke: var(--sun); stroke-width: 1.5; }
