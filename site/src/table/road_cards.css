.road {
  display: grid;
  grid-template-columns: repeat(7, minmax(0, 1fr));
  gap: 0.5rem;
  margin: 0;
  padding: 0;
  container-type: inline-size;
}

li {
  display: grid;
  justify-items: center;
  align-content: start;
  margin: 0;
  padding: 0.35rem 0;
  border: 2px solid var(--faint-ink);
  border-radius: var(--hand-cut);
  background: var(--sheet);
  font-size: 0.78rem;
  line-height: 1.25;
  text-align: center;
  transition: translate 0.3s, background 0.3s;
}
li:nth-child(even) { rotate: 0.8deg; }
li:nth-child(3n) { rotate: -0.9deg; }
li[data-outcome] {
  border-color: var(--rule);
  background: none;
  color: var(--faint-ink);
  box-shadow: inset 0 -4px 0 var(--outcome);
}
li[data-outcome] .remark { color: var(--outcome); font-weight: 700; }
li[aria-current="step"] {
  translate: 0 -5px;
  border-color: var(--ink);
  background: #ffe596;
  color: var(--ink);
  box-shadow: 0 4px 0 var(--ink);
}

svg {
  width: min(3.6rem, 80%);
  fill: #8fc45c;
  stroke: var(--ink);
  stroke-width: 1.5;
  stroke-linejoin: round;
}
.steady svg { fill: #4c9445; }
.steep svg { fill: #d9713a; }

.limit { font-family: var(--font-heading); font-size: 1.35rem; white-space: nowrap; }
.limit small { color: inherit; font-size: 0.55em; }

@container (width < 36rem) {
  .limit { font-size: 1rem; }
  .village, .remark, .limit small {
    position: absolute;
    width: 1px;
    height: 1px;
    overflow: hidden;
    clip-path: inset(50%);
  }
}
@media (max-width: 56rem) { .road { gap: 0.25rem; } }
