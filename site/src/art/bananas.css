.layer, .tag { animation: land 0.55s cubic-bezier(0.4, 0, 0.5, 1.35); }
.bare { animation: burst 0.6s ease-out; }

.tag rect { fill: var(--sheet); stroke: var(--ink); stroke-width: 1.5; }
.tag text { fill: var(--ink); font-size: 20px; }
.secret rect { fill: #173d20; stroke: #c6e08a; stroke-dasharray: 3 4; }
.secret text { fill: var(--sheet); }

@keyframes land { from { opacity: 0; translate: 0 -90px; } }
@keyframes burst { 40% { scale: 1.2; } }
