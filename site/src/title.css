.welcome { display: grid; align-content: center; gap: 0.85rem; }
h1 { margin: 0; color: var(--leaf); font-size: clamp(2rem, 3.5vw, 3.4rem); line-height: 1.04; }
h1 span { display: block; color: var(--you); }
p { margin: 0 0 0.3rem; font-size: 1.05rem; line-height: 1.45; }

.welcome button {
  display: flex;
  justify-content: start;
  gap: 0.8rem;
  padding: 0.3rem 0.8rem 0;
  text-align: start;
  white-space: normal;
}
button :global(svg) { flex: none; align-self: end; width: 4.3rem; height: 5.2rem; }
button b { font: 700 1.15rem var(--font-heading); }
small {
  display: block;
  color: var(--faint-ink);
  font-size: 0.86rem;
  font-weight: 400;
  line-height: 1.35;
}
.tally { display: block; color: var(--leaf); font-weight: 700; }
.memory { display: block; padding-bottom: 0.3rem; color: var(--rival); }
