.logbook {
  display: grid;
  grid-template-columns: 21rem minmax(0, 1fr);
  gap: 1rem 2.5rem;
  max-width: 64rem;
  margin-inline: auto;
  padding: 1.6rem 1rem 3rem;
}
h3 { margin: 0 0 0.7rem; font-size: 1.2rem; }

.logbook :global(:is(td, th):last-child) { padding-left: 1rem; }

.wagers { grid-column: -2; }

.takings p {
  display: grid;
  margin: 0 0 0.8rem;
  padding: 0.8rem 1rem;
  border: 2px solid;
  border-radius: var(--hand-cut);
  background: var(--sheet);
  color: var(--you);
}
.takings p:last-child { color: var(--rival); }
.takings b { font: 700 1.1rem / 1.7 var(--font-heading); }
.takings span { color: var(--faint-ink); font-size: 0.92rem; }
.takings small { padding-left: 1rem; color: var(--faint-ink); }

@media (max-width: 56rem) {
  .logbook { grid-template-columns: minmax(0, 1fr); padding-inline: 0.6rem; }
  .logbook :global(:is(td, th)) { padding-inline: 0.25rem; font-size: 0.76rem; white-space: normal; }
  .wagers :global(:is(td, th):last-child) { padding-left: 0.25rem; }
}
