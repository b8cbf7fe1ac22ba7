.masthead {
  display: flex;
  align-items: center;
  justify-content: end;
  height: var(--masthead);
  max-width: 112rem;
  margin-inline: auto;
  padding-inline: 1.25rem;
}
h1 { margin: 0 auto 0 0; color: var(--leaf); font-size: clamp(0.9rem, 4vw, 1.3rem); }

@media (max-width: 56rem) {
  .masthead, .masthead button { padding-inline: 0.6rem; }
}
