aside {
  display: flex;
  flex-direction: column;
  gap: 0.9rem;
  min-height: 0;
  overflow: hidden auto;
  padding: 0.15rem 0.25rem;
}

.terms p, .terms h2 { margin: 0; }
.terms h2 { font-size: 1.6rem; line-height: 1.2; }
.terms .promise { margin-top: 0.25rem; color: var(--muted-foreground); }
.promise strong { color: var(--foreground); }

.place {
  font-size: 0.75rem;
  font-weight: 600;
  letter-spacing: 0.12em;
  text-transform: uppercase;
  color: var(--brass);
}

.clock { display: flex; align-items: center; gap: 0.75rem; margin-top: 0.5rem; }
.turns-left { font-weight: 600; font-variant-numeric: tabular-nums; white-space: nowrap; }
.pips { display: flex; flex: 1; gap: 3px; }

.pips span {
  flex: 1;
  height: 0.7rem;
  border: 1px solid var(--muted-foreground);
  border-radius: 3px;
  transition: background 0.3s;
}

/* A long dare's pips would be slivers in one row. */
.pips:has(> :nth-child(21)) { display: grid; grid-template-columns: repeat(15, 1fr); }

.pips .spare { border-style: dashed; opacity: 0.75; }
.pips .pike, .pips .mace { border-color: var(--usher-bright); background: var(--usher-bright); }

.tools { display: flex; gap: 0.5rem; }
.tools button { flex: 1 1 auto; }

/* The terms go above the map, and the rest below it. */
@media (max-width: 52rem) {
  aside { display: contents; }
  .terms { order: -1; }
  .terms h2 { font-size: 1.3rem; }
}
