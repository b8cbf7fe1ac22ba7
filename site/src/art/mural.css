.ribbon path { fill: var(--rival); stroke: var(--ink); stroke-width: 4; }
.ribbon.yours path { fill: var(--you); }
.ribbon text { fill: white; font: 700 35px var(--font-heading); }

.sunrise { animation: rise 5s ease-out; }

/* The towers go up a bunch at a time, once the paper has opened. */
svg :global(.layer) {
  animation-delay: calc(1.6s + var(--level) * 0.28s);
  animation-fill-mode: backwards;
}

@keyframes rise { from { translate: 0 260px; rotate: -18deg; } }
