.motto { fill: #b5351f; font: italic 700 34px var(--font-heading); }
text.groan {
  fill: var(--ink);
  stroke: var(--sheet);
  stroke-width: 12;
  paint-order: stroke;
  font: italic 700 54px var(--font-heading);
}

.smoke circle {
  --spread: 0.8;
  fill: #fffaec;
  stroke: none;
  opacity: 0;
  animation: puff 1.5s linear infinite;
}
.smoke.thick circle { --spread: 2.4; fill: #3f3a38; }
.straining { animation: shudder 0.11s linear infinite alternate; }

/* The engine is off in a village, and nothing has to be redrawn while the player thinks. */
:global(.parked) .smoke { display: none; }

@keyframes puff {
  from { opacity: 0.9; scale: 0.25; }
  to { opacity: 0; scale: var(--spread); translate: -130px -110px; }
}
@keyframes shudder { to { translate: 1px -4px; } }
