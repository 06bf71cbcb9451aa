.ushers { --choice-height: 2rem; display: grid; grid-template-columns: 1fr 1fr; gap: 0.6rem; }

.usher {
  padding: 0.4rem 0.6rem 0.6rem;
  border: 2px solid var(--border);
  border-radius: 12px;
  background: var(--card);
  transition: border-color 0.2s;
}

.usher.selected { border-color: var(--usher-bright); }

.name {
  display: flex;
  align-items: center;
  gap: 0.5rem;
  width: 100%;
  padding: 0.1rem 0 0.4rem;
  font: 700 1.1rem var(--font-heading);
  color: var(--usher-bright);
}

.name svg {
  width: 2.1rem;
  height: 2.1rem;
  padding: 2px;
  border-radius: 50%;
  background: var(--usher-pale);
}

.lock {
  display: grid;
  grid-template-columns: repeat(3, 1fr);
  gap: 0.3rem;
  min-height: calc(2.6rem + 3 * (var(--choice-height) + 0.25rem));
}

.wheel {
  display: flex;
  flex-direction: column;
  gap: 0.25rem;
  border-radius: 7px;
  background: rgb(0 0 0 / 0.2);
}

.letter, .choice {
  display: grid;
  place-items: center;
  width: 100%;
  border-radius: 7px;
  font-family: var(--font-word);
  font-weight: 700;
}

.letter { height: 2.6rem; font-size: 1.6rem; color: #fff; background: var(--usher); }

.choice {
  height: var(--choice-height);
  min-height: 0;
  padding: 0;
  font-size: 1.1rem;
  color: var(--ink);
  background: var(--usher-pale);
}

.choice:hover { background: #fff; }
.choice[aria-disabled="true"] { opacity: 0.55; }

form { display: flex; gap: 0.5rem; }
input { flex: 1; min-width: 0; }

input:not(:placeholder-shown) {
  font-family: var(--font-word);
  font-weight: 700;
  letter-spacing: 0.15em;
  text-transform: uppercase;
}

@media (max-height: 44rem) and (min-width: 52rem) {
  .ushers { --choice-height: 1.6rem; }
}

/* On a phone, Undo and Hint come straight after the map, and these after them. */
@media (max-width: 52rem) {
  .ushers, form { order: 1; }
}
