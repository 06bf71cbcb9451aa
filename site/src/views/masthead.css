header, nav { display: flex; align-items: center; gap: 0.5rem; }
h1 { margin: 0; font-size: 1.75rem; white-space: nowrap; color: var(--brass); }

.tagline {
  margin: 0.35rem 0 0 0.5rem;
  font: italic 1.05rem var(--font-heading);
  color: var(--muted-foreground);
}

.tally {
  display: flex;
  align-items: center;
  gap: 0.35rem;
  margin: 0 0.5rem 0 auto;
  font-weight: 600;
  white-space: nowrap;
  color: var(--brass);
}

.tally :global(svg) { fill: currentColor; }
.caught :global(svg) { color: var(--brass); }

@media (52rem < width < 72rem) {
  h1 { font-size: min(1.75rem, 3vw); }
  .tagline { display: none; }
}

@media (max-width: 52rem) {
  header { flex-wrap: wrap; row-gap: 0; }
  .tagline { order: 1; flex-basis: 100%; margin: 0 0 0.5rem; font-size: 1rem; }
  h1 { font-size: 1.4rem; }
  nav { order: 2; flex-basis: 100%; gap: 0.35rem; }
  nav > :nth-child(-n + 3) { flex: 1 1 auto; padding-inline: 0.5rem; }
}

@media (max-width: 34rem), (52rem < width < 58rem) {
  nav > :nth-child(-n + 3):not(.caught) :global(svg) { display: none; }
}

/* Five buttons don't fit in a row, so the two small ones go up beside the tagline. */
@media (max-width: 27rem) {
  header { column-gap: 0.35rem; }
  nav { display: contents; }
  .tagline { flex-basis: calc(100% - 6.25rem); flex-grow: 1; margin: 0; }
  nav > * { order: 1; }
  nav > :nth-child(-n + 3) { order: 2; font-size: min(1em, 4.3vw); }
}
