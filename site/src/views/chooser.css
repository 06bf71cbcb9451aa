/* Some places have more under way than others, so it hangs from a fixed top and its tabs hold still. */
.chooser {
  --top: max(1rem, 50dvh - 17.5rem);
  width: min(32rem, 100vw - 1rem);
  max-height: calc(100dvh - var(--top) - 1rem);
  margin-top: var(--top);
}

.blurb {
  margin: 0 0 0.75rem;
  font: italic 1.05rem var(--font-heading);
  color: var(--muted-foreground);
}

ol, ul { display: grid; gap: 0.4rem; margin: 0; padding: 0; list-style: none; }
li { margin: 0; }
h3 { margin: 0.9rem 0 0.4rem; font-size: 1.05rem; }

.offer, .other {
  display: flex;
  align-items: center;
  gap: 0.8rem;
  width: 100%;
  padding: 0.5rem 0.7rem;
  border: 1px solid var(--border);
  border-radius: 10px;
  text-align: left;
}

.offer:hover, .other:hover { background: var(--secondary); }
.offer[aria-current="true"], .other[aria-current="true"] { border-color: var(--brass); }

.fugitive {
  padding: 0.25rem 0.55rem;
  border: 1px solid #d8a93c;
  border-radius: 7px;
  font: 700 1.05rem var(--font-word);
  letter-spacing: 1px;
  color: var(--brass);
  background: var(--ink);
}

.about { display: grid; flex: 1; overflow-wrap: anywhere; }
.about b { font: 700 1.1rem var(--font-heading); }
.about small { color: var(--muted-foreground); }
.played { font-size: 0.85rem; font-weight: 600; color: var(--brass); }

.stars { gap: 2px; font-size: 1.1rem; }

.surprise { width: 100%; margin-top: 0.75rem; }

@media (max-width: 30rem) {
  .chooser { padding: 0.9rem; }
  .chooser :global([role="tablist"]) { justify-content: space-between; gap: 0; }
  .chooser :global([role="tab"]) { padding-inline: 0.1rem; font-size: 0.85rem; }
}
