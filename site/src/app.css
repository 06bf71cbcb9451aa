.page {
  display: grid;
  grid-template: auto minmax(0, 1fr) / minmax(0, 1fr);
  gap: 0.75rem;
  max-width: 92rem;
  height: 100dvh;
  min-height: 36rem;
  margin: 0 auto;
  padding: 0.75rem 1.25rem 1.25rem;
}

main { display: grid; grid-template: minmax(0, 1fr) / minmax(0, 1fr) 23rem; gap: 1.25rem; }

/* On a narrow screen everything is in one column, and the page scrolls. */
@media (max-width: 52rem) {
  .page {
    display: flex;
    flex-direction: column;
    gap: 0.6rem;
    height: auto;
    padding: 0.5rem 0.6rem 1rem;
  }

  main { display: flex; flex-direction: column; gap: 0.75rem; }
}
