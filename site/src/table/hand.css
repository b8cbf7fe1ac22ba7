.hand {
  display: grid;
  grid-template-columns: repeat(4, minmax(0, 1fr));
  gap: 0.6rem;
  padding-top: 0.5rem;
}

.hand button {
  display: grid;
  justify-items: center;
  gap: 0;
  height: auto;
  padding: 0.4rem 0.2rem;
  border: 2px solid var(--ink);
  border-radius: var(--hand-cut);
  background: var(--sheet);
  box-shadow: 0 3px 0 var(--ink);
  transition: translate 0.15s, background 0.15s, opacity 0.3s;
  animation: deal 0.5s ease-out;
}
.hand button:first-child { rotate: -2deg; }
.hand button:last-child { rotate: 2deg; }
.hand button:enabled:hover { translate: 0 -4px; }
.hand button:enabled[aria-pressed="true"] { translate: 0 -9px; background: #ffe596; }
.hand :global(svg) { width: 100%; height: clamp(4rem, min(14dvh, 9vw), 8.5rem); }
.hand b {
  font-family: var(--font-heading);
  font-size: 1.45rem;
  line-height: 1.15;
  white-space: nowrap;
}
.hand small { color: inherit; font-size: 0.55em; }

.wraps { display: grid; grid-template-columns: 1fr 1fr; gap: 0.6rem; }
.wraps button {
  display: grid;
  justify-items: center;
  gap: 0;
  padding: 0.45rem 0.3rem;
  line-height: 1.25;
}
.wraps small { color: inherit; font-size: 0.8rem; font-weight: 400; }

@keyframes deal { from { opacity: 0; transform: translateY(1.5rem) rotateY(90deg); } }
