.loads {
  position: absolute;
  z-index: 1;
  top: 0.6rem;
  left: 0.7rem;
  display: flex;
  gap: 0.5rem;
  margin: 0;
}
.loads div {
  display: flex;
  gap: 0.5em;
  align-items: baseline;
  padding: 0.15em 0.7em;
  border: 2px solid var(--ink);
  border-radius: var(--hand-cut);
  color: white;
}
.yours { background: var(--you); }
.theirs { background: var(--rival); }
dt { color: inherit; font-size: 1em; }
dd { margin: 0; font: 700 1.2em var(--font-heading); }

.winnings {
  position: absolute;
  z-index: 1;
  top: 0.6rem;
  right: 0.7rem;
  padding: 0.25em 0.6em;
  border: 2px solid var(--ink);
  border-radius: var(--hand-cut);
  background: var(--sheet);
  font-size: 0.9rem;
  line-height: 1.3;
}
.winnings p { display: flex; gap: 0.6em; justify-content: space-between; margin: 0; }
.rivals { color: var(--rival); }
.own { color: var(--you); }

@media (max-width: 56rem) {
  .loads { top: 0.25rem; left: 0.3rem; gap: 0.25rem; font-size: 0.72rem; }
  .winnings { top: 2.1rem; right: 0.3rem; font-size: 0.7rem; }
}
