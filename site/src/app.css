.page {
  display: grid;
  grid-template: auto minmax(0, 1fr) / minmax(0, 1fr);
  gap: 0.75rem;
  max-width: 92rem;
  height: 100dvh;
  min-height: 36rem;
  margin: 0 auto;
  padding: 0.75rem 1.25rem 1.25rem;
}

main { display: grid; grid-template: minmax(0, 1fr) / minmax(0, 1fr) 23rem; gap: 1.25rem; }
