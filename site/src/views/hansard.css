.hansard {
  display: flex;
  flex: 1;
  flex-direction: column;
  min-height: 8rem;
  padding: 0.6rem 0.8rem;
  color: var(--ink);
  border-radius: 6px;
  background: #f6efdd;
  font-family: var(--font-heading);
}

h3 {
  margin: 0 0 0.35rem;
  padding-bottom: 0.3rem;
  border-bottom: 3px double #8d8064;
  font-size: 0.85rem;
  letter-spacing: 0.2em;
  text-align: center;
  text-transform: uppercase;
}

.hansard:has(.duties) { min-height: auto; }
.duties { margin: 0.25rem 0 0; font-size: 1.05rem; line-height: 1.45; }

/* Reversing the column keeps it scrolled to the latest turn. */
.record {
  display: flex;
  flex-direction: column-reverse;
  min-height: 0;
  overflow-y: auto;
  color-scheme: light;
}

/* The ring runs just inside the paper's edge, clear of the text. Brass wouldn't show there. */
.record:focus-visible { outline: none; }
.hansard:has(.record:focus-visible) { outline: 2px solid var(--ink); outline-offset: -4px; }

ol { margin: 0; padding: 0; counter-reset: turn; }

li {
  display: grid;
  grid-template-columns: 1.4rem 6.3rem 1fr auto;
  align-items: baseline;
  margin: 0;
  padding: 0.2rem 0;
  font-size: 0.95rem;
  counter-increment: turn;
}

li + li { border-top: 1px solid #ddd2b6; }
li::before { content: counter(turn) "."; color: #6d6350; }

.order { color: color-mix(in srgb, var(--usher) 85%, black); }
.word { font: 700 0.9rem var(--font-word); }
.changed { text-decoration: underline 2px; text-underline-offset: 2px; }
.open-exits { font-size: 0.85rem; color: #0a6238; }
.slip { grid-column: 2 / -1; font-size: 0.85rem; font-style: italic; color: var(--carpet); }

@media (max-height: 44rem) {
  .duties { font-size: 0.95rem; line-height: 1.25; }
}

@media (max-width: 52rem) {
  .hansard { order: 2; }
}
