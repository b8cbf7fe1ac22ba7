.loads {
  position: absolute;
  z-index: 1;
  top: 0.6rem;
  left: 0.7rem;
  display: flex;
  gap: 0.5rem;
  margin: 0;
}
.loads div {
  display: flex;
  gap: 0.5em;
  align-items: baseline;
  padding: 0.15em 0.7em;
  border: 2px solid var(--ink);
  border-radius: var(--hand-cut);
  color: white;
}
.yours { background: var(--you); }
.theirs { background: var(--rival); }
dt { color: inherit; font-size: 1em; }
dd { margin: 0; font: 700 1.2em var(--font-heading); }

.drawing button.big.call {
  position: absolute;
  z-index: 1;
  bottom: 1rem;
  left: 1rem;
  background: var(--sun);
}
.drawing button.big.call:hover { background: #ffe596; }

@media (max-width: 56rem) {
  .drawing button.big.call { bottom: 0.5rem; left: 0.4rem; padding: 0.4rem 0.7rem; font-size: 0.95rem; }
  .loads { top: 0.25rem; left: 0.3rem; gap: 0.25rem; font-size: 0.72rem; }
}
