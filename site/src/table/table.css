.hill { display: grid; grid-template-rows: minmax(0, 1fr) auto; gap: 0.9rem; }
.play {
  display: flex;
  flex-direction: column;
  justify-content: center;
  gap: 0.8rem;
  outline: none;
}

/* These keep their heights, so that the cards stay under the pointer. */
.caption { display: grid; align-content: end; min-height: 6.6rem; }
.play > button { min-height: 3.45rem; }
.calling { display: grid; height: 2.6rem; }
.calling button.big { padding-block: 0; }

.caption h2 { margin: 0 0 0.25rem; font-size: 1.45rem; }
.caption p { margin: 0; line-height: 1.4; }

@media (max-width: 56rem) {
  .hill, .play { gap: 0.6rem; }
  .caption { align-content: center; min-height: 5.2rem; font-size: 0.88rem; }
  .caption h2 { font-size: 1.15rem; }
}

/* The call is just above the cards, except on a narrow screen that's tall or upright. There it lies
   on the picture, to take no room from them. It's placed by making the picture the first row. */
@media (max-width: 56rem) and (height > 40rem), (max-width: 56rem) and (orientation: portrait) {
  .spread { position: relative; row-gap: 0.6rem; }
  .hill { display: contents; }
  .play { margin-top: 0.1rem; }
  .calling {
    position: absolute;
    z-index: 1;
    grid-area: 1 / 1 / 2 / 2;
    /* The picture's frame is 2px wide. */
    bottom: calc(0.5rem + 2px);
    left: calc(0.4rem + 2px);
    height: auto;
  }
  .calling button.big { padding: 0.4rem 0.7rem; font-size: 0.95rem; }
}

/* On a phone held sideways, the call, the cards and the wraps stay together. */
@media (max-width: 56rem) and (max-height: 40rem) and (orientation: landscape),
  (min-width: 56rem) and (max-height: 30rem) {
  .play > :global(.forecast) { order: 1; }
}

/* The forecast goes beside them, if there's room. */
@media (38rem < width <= 56rem) and (max-height: 40rem) and (orientation: landscape) {
  .play { display: grid; grid-template-columns: repeat(2, minmax(0, 1fr)); }
  .play > * { grid-column: 1; }
  .caption { grid-column: 1 / -1; }
  .play > :global(.forecast) { grid-area: 2 / 2 / span 3; }
}
