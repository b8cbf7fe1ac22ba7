.guide {
  width: min(56rem, 100vw - 1.5rem);
  max-width: none;
  border: 3px solid var(--ink);
  border-radius: var(--hand-cut);
}
h2 { outline: none; font-size: 1.5rem; }
ol { display: grid; gap: 0.4rem; padding-left: 1.4rem; line-height: 1.4; }
li::marker { color: var(--you); font-weight: 700; }
