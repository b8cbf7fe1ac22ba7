.poster {
  height: clamp(32rem, 100dvh - var(--masthead), 140vw);
  border-block: 3px solid var(--ink);
  perspective: 220vw;
  container-type: size;
}

/* The words fit in the sky between the two towers. */
.verdict {
  position: relative;
  z-index: 1;
  width: 66cqh;
  margin: 4cqh auto 0;
  text-align: center;
  animation: appear 0.9s backwards;
}
h2 { margin: 0; outline: none; font-size: 6.6cqh; line-height: 1.05; text-wrap: balance; }
.verdict p {
  margin: 0.5em 0 0.7em;
  font-size: max(0.95rem, 2.5cqh);
  line-height: 1.3;
  text-wrap: balance;
}
.verdict button { margin: 0.25rem; }

@container (aspect-ratio < 1.25) {
  .verdict { width: 52cqw; }
  h2 { font-size: 5.4cqw; }
}
@container (aspect-ratio < 0.85) {
  .verdict { width: 90cqw; }
  h2 { font-size: 8.5cqw; }
}

.flap {
  position: absolute;
  z-index: 2;
  top: 0;
  width: 50%;
  height: 100%;
  opacity: 0;
  pointer-events: none;
  padding-inline: 0.2em;
  color: var(--leaf);
  font: italic 700 7cqw / 100cqh var(--font-heading);
  animation: unfold 2s 0.4s ease-in-out backwards;
}
.left {
  --open: -105deg;
  left: 0;
  text-align: right;
  transform-origin: left;
  background: linear-gradient(to left, #dcc99c, var(--paper) 3%, #e9dab6);
}
.right {
  --open: 105deg;
  right: 0;
  transform-origin: right;
  background: linear-gradient(to right, #dcc99c, var(--paper) 3%, #e9dab6);
}

@keyframes unfold {
  from { opacity: 1; }
  to { opacity: 1; transform: rotateY(var(--open)); }
}
@keyframes appear { from { opacity: 0; translate: 0 1rem; } }
