.hill { display: grid; grid-template-rows: minmax(0, 1fr) auto; gap: 0.9rem; }
.play {
  display: flex;
  flex-direction: column;
  justify-content: center;
  gap: 0.8rem;
  outline: none;
}

/* These keep their heights, so that the cards stay under the pointer. */
.caption { display: grid; align-content: end; min-height: 6.6rem; }
.play > button { min-height: 3.45rem; }
.calling { display: grid; height: 2.6rem; }
.calling button.big { padding-block: 0; }

.caption h2 { margin: 0 0 0.25rem; font-size: 1.45rem; }
.caption p { margin: 0; line-height: 1.4; }

@media (max-width: 56rem) {
  .hill, .play { gap: 0.6rem; }
  .caption { align-content: center; min-height: 5.2rem; font-size: 0.88rem; }
  .caption h2 { font-size: 1.15rem; }
  /* The picture has the button here. */
  .calling { display: none; }
}
