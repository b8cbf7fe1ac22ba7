.forecast {
  display: grid;
  gap: 0.45rem;
  padding: 0.65rem 0.75rem;
  border: 2px dashed var(--rule);
  border-radius: var(--hand-cut);
  background: var(--sheet);
  font-size: 0.92rem;
}
p { margin: 0; }

.bands { display: flex; gap: 6px; margin: 0; padding: 0; font-size: 0.78rem; line-height: 1.3; }
li {
  display: grid;
  align-content: start;
  margin: 0;
  color: var(--outcome, var(--faint-ink));
  text-align: center;
}
li b { font-size: 0.85rem; text-wrap: balance; }
.pips { display: flex; gap: 2px; margin-bottom: 0.2rem; }
.pips i {
  flex: 1;
  height: 1.2rem;
  border-radius: 4px 2px 5px 2px;
  background: repeating-linear-gradient(120deg, #fff4 0 1px, #0000 1px 4px) var(--outcome, #b7a47c);
}

.weigh-in {
  height: 3.52rem;
  position: relative;
  font-size: 0.8rem;
  line-height: 1.9rem;
  white-space: nowrap;
}
/* The labels are at the two ends, since a light load's share may be too short to hold one. */
.bar {
  display: flex;
  justify-content: space-between;
  padding-inline: 0.4rem;
  border-radius: 6px 4px;
  background: linear-gradient(to right, var(--you) calc(var(--your-share) * 100%), var(--rival) 0);
  color: white;
}
.mark {
  position: absolute;
  top: 2.05rem;
  border: solid var(--ink);
  border-width: 0 2px 2px;
  font-weight: 700;
  line-height: 1.2rem;
  text-align: center;
}

.count {
  display: flex;
  gap: 2px;
  align-items: center;
  color: var(--faint-ink);
  font-size: 0.75rem;
}
.count :first-child { margin-right: auto; line-height: 1; }
.mini {
  width: 1.25rem;
  padding-block: 0.15rem;
  border: 1px solid;
  border-radius: 4px;
  color: var(--rival);
  font-weight: 700;
  text-align: center;
}
.seen {
  border-style: dotted;
  color: var(--faint-ink);
  opacity: 0.45;
  text-decoration: line-through;
}
