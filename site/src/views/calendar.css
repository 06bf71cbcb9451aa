/* Months have four to six weeks, so it hangs from a fixed top and its arrows hold still. */
.journal {
  --top: max(0.5rem, 50dvh - 20rem);
  width: min(28rem, 100vw - 1rem);
  max-width: none;
  max-height: calc(100dvh - var(--top) - 0.5rem);
  margin-top: var(--top);
}

.totals { display: flex; justify-content: space-around; margin: 0; text-align: center; }
.totals div { display: flex; flex-direction: column-reverse; }
dt { font-size: 0.8rem; font-weight: 400; color: var(--muted-foreground); }
dd { margin: 0; font: 700 1.6rem/1.1 var(--font-heading); color: var(--brass); }

.months { display: flex; align-items: center; justify-content: space-between; margin: 0.25rem 0; }
h3 { margin: 0; font-size: 1.15rem; }

.days, [role="row"] { display: grid; gap: 3px; margin: 0; }
[role="row"] { grid-template-columns: repeat(7, minmax(0, 1fr)); }
[role="columnheader"] { overflow: hidden; font-size: 0.75rem; text-align: center; color: var(--muted-foreground); }

.day {
  display: grid;
  grid-template: 1fr 1fr / 1fr auto auto;
  align-items: center;
  gap: 0;
  width: 100%;
  height: 3rem;
  padding: 0.15rem 0.25rem;
  border: 1px solid var(--border);
  border-radius: 7px;
  font-size: 0.9rem;
  line-height: 1;
  text-align: left;
}

.day :global(svg), .marks :global(svg) { display: block; width: 0.85rem; height: 0.85rem; }
.day:enabled:hover, .caught { background: var(--secondary); }
.day:disabled { border-color: transparent; }
.day:focus-visible { outline-color: var(--foreground); outline-offset: 1px; }
[aria-selected="true"] > .day:enabled { border-color: var(--brass); box-shadow: inset 0 0 0 1px var(--brass); }
[aria-current="date"] .date { font-weight: 700; text-decoration: underline 2px; text-underline-offset: 2px; }

.stars { grid-area: 2 / 1 / 3 / 4; justify-content: center; }
.under-way :global(svg), .marks :last-child :global(svg) { fill: currentColor; }

.marks { display: flex; justify-content: center; gap: 0.9rem; margin: 0.5rem 0; font-size: 0.8rem; color: var(--muted-foreground); }
.marks span { display: flex; align-items: center; gap: 0.25rem; }

.entry { display: flex; align-items: center; gap: 0.5rem; padding-top: 0.6rem; border-top: 1px solid var(--border); }
.entry p { display: grid; flex: 1; margin: 0; font-size: 0.9rem; line-height: 1.3; }
.entry b { font: 700 1.05rem/1.2 var(--font-heading); }

@media (max-width: 30rem) {
  .journal { padding: 0.6rem 0.8rem; }
  .days, [role="row"] { gap: 2px; }
  .day { height: 2.6rem; padding: 0.1rem; font-size: 0.8rem; }
  .day :global(svg) { width: 0.66rem; height: 0.66rem; }
}
