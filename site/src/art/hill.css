.moving, svg :global(.wheel) { transition: translate 1.85s ease-in-out, rotate 1.85s ease-in-out; }
svg :global(.wheel) { rotate: calc(var(--progress) * 2060deg); }
.lowlands { translate: calc(var(--progress) * -24px) calc(var(--progress) * 20px); }
.clouds { translate: calc(var(--progress) * -6px) calc(var(--progress) * 44px); }
.tea { fill: none; stroke: #3a8a42; stroke-width: 20; stroke-dasharray: 8 22; opacity: 0.7; }
