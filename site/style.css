@import "stet/look";

@palette { color: #2f7137; gray: warm }

/* The page is a crayon drawing on paper, so it stays light on a dark device. */
:root {
  color-scheme: light;
  --paper: #f8efd9;
  --sheet: #fffaec;
  --ink: #33261c;
  --faint-ink: #6e5c48;
  --rule: #d9c9a3;
  --leaf: #2f7137;
  --you: #bd3a22;
  --rival: #235d9f;
  --sun: #f5c033;
  --background: var(--paper);
  --foreground: var(--ink);
  --card: var(--sheet);
  --popover: var(--sheet);
  --border: var(--rule);
  --font-heading: "Iowan Old Style", "Palatino Linotype", Georgia, "DejaVu Serif", serif;
  --font-sans: ui-rounded, "Trebuchet MS", "Liberation Sans", sans-serif;
  --font-size: 1rem;
  --masthead: 3.25rem;
  /* Uneven corners look cut by hand. */
  --hand-cut: 14px 9px 15px 8px / 9px 15px 8px 14px;
}

h1, h2, h3 { font-family: var(--font-heading); font-weight: 700; }

button.big {
  height: auto;
  padding: 0.7rem 1.2rem;
  border: 2px solid var(--ink);
  border-radius: var(--hand-cut);
  box-shadow: 0 3px 0 var(--ink);
  font-size: 1.05rem;
  font-weight: 700;
}
button.big:not(.primary) { background: var(--sheet); }
button.big.call { background: var(--sun); }
button.big:not(.primary):hover { background: #ffe596; }
button.big:is(:active, :disabled) { translate: 0 3px; box-shadow: none; }

@media (prefers-reduced-motion: reduce) {
  *, ::before, ::after { animation: none !important; transition: none !important; }
}

/* Each way that a slope can end has one colour, wherever it's shown. */
[data-outcome="pulled"] { --outcome: var(--leaf); }
[data-outcome="i_push"] { --outcome: var(--you); }
[data-outcome="they_push"] { --outcome: var(--rival); }
[data-outcome="both_push"] { --outcome: #77438c; }

/* The paper's grain lies over a drawing. That costs far less than a filter on things that move. */
.drawing { position: relative; overflow: hidden; }
.drawing > svg { position: absolute; inset: 0; width: 100%; height: 100%; }
.drawing::after {
  content: "";
  position: absolute;
  inset: 0;
  background: url(./grain.svg);
  pointer-events: none;
}
svg { stroke-linecap: round; stroke-linejoin: round; }
svg text { stroke: none; font-weight: 700; text-anchor: middle; }

/* A spread has a picture beside a column of words and controls, or above it on a narrow screen. */
.spread {
  display: grid;
  grid-template-columns: minmax(0, 1fr) clamp(23rem, 31vw, 30rem);
  gap: 1.4rem;
  min-height: min(100dvh - var(--masthead), 62vw, 68rem);
  max-width: 112rem;
  margin-inline: auto;
  padding: 0 1.25rem 1rem;
}
.framed { border: 3px solid var(--ink); border-radius: 22px 14px 24px 12px / 14px 24px 12px 22px; }

@media (max-width: 56rem) {
  :root { --masthead: 2.75rem; }
  .spread {
    grid-template-columns: minmax(0, 1fr);
    gap: 0.7rem;
    min-height: 0;
    max-width: 44rem;
    padding-inline: 0.6rem;
  }
  .framed { aspect-ratio: 1140 / 790; border-width: 2px; }
}
