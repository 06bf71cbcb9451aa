.page {
  display: grid;
  grid-template: auto minmax(0, 1fr) / minmax(0, 1fr);
  gap: 0.75rem;
  max-width: 92rem;
  height: 100dvh;
  min-height: 36rem;
  margin: 0 auto;
  padding: 0.75rem 1.25rem 1.25rem;
}

header { display: flex; align-items: center; gap: 0.5rem; }
h1 { margin: 0 auto 0 0; font-size: 1.75rem; color: var(--brass); }

.tally { display: flex; align-items: center; gap: 0.35rem; margin: 0 0.5rem 0 0; font-weight: 600; white-space: nowrap; color: var(--brass); }
.tally :global(svg) { fill: currentColor; }

main { display: grid; grid-template: minmax(0, 1fr) / minmax(0, 1fr) 23rem; gap: 1.25rem; }
