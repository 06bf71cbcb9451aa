header, nav { display: flex; align-items: center; gap: 0.5rem; }
h1 { margin: 0 auto 0 0; font-size: 1.75rem; color: var(--brass); }

.tally { display: flex; align-items: center; gap: 0.35rem; margin: 0 0.5rem 0 0; font-weight: 600; white-space: nowrap; color: var(--brass); }
.tally :global(svg) { fill: currentColor; }
