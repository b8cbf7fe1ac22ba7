.table {
  display: grid;
  grid-template-columns: minmax(0, 1fr) clamp(23rem, 31vw, 30rem);
  gap: 1.4rem;
  min-height: min(100dvh - 3.25rem, 62rem);
  max-width: 112rem;
  margin-inline: auto;
  padding: 0 1.25rem 1rem;
}

.hill { display: grid; grid-template-rows: minmax(0, 1fr) auto; gap: 0.9rem; }
.play { display: flex; flex-direction: column; justify-content: center; gap: 0.8rem; outline: none; }

/* The caption keeps its height, so that the cards below it stay under the pointer. */
.caption { min-height: 6.6rem; }
.caption h2 { margin: 0 0 0.25rem; font-size: 1.45rem; }
.caption p { margin: 0; line-height: 1.4; }

@media (max-width: 56rem) {
  .table { grid-template-columns: minmax(0, 1fr); gap: 0.7rem; min-height: 0; max-width: 40rem; padding-inline: 0.6rem; }
  .hill { gap: 0.6rem; }
  .play { gap: 0.6rem; }
  .caption { min-height: 5.4rem; font-size: 0.88rem; }
  .caption h2 { font-size: 1.15rem; }
}
