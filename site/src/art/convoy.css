.convoy, .convoy > g { transition: translate 1.7s ease-in-out, scale 1.7s ease-in-out; }
.rival { translate: -310px -62px; }

/* The lorry draws away with whoever still holds it, and the picture steps back to show them all. */
.parted { scale: 0.86; }
.parted :is(.lorry, .you) { translate: 260px 0; }
.parted .rival { translate: -50px -62px; }
.parted .rival.dropped { translate: -400px -62px; }
.parted .you.dropped { translate: -400px 10px; }
.parted .rival.dropped ~ .you.dropped { translate: -90px 10px; }

.basket use { animation: unload 0.9s ease-in; }
.basket path { fill: #f0d9a0; stroke: #6b4a2b; stroke-width: 4; }
.basket text { fill: var(--ink); font-size: 25px; }

@keyframes unload { from { translate: -290px -280px; } }
