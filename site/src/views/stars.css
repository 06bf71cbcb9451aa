.star-row { display: flex; color: var(--input); }
.won { color: var(--brass); }
.won :global(svg) { fill: currentColor; }
