.verdict {
  display: flex;
  flex-direction: column;
  justify-content: center;
  gap: 0.7rem;
  flex: 0 1 16.2rem;
  min-height: fit-content;
  padding: 0.9rem 1rem;
  border: 2px solid var(--brass);
  border-radius: 12px;
  background: var(--card);
  text-align: center;
  animation: rise 0.4s ease-out;
}

h3 { margin: 0; font-size: 1.6rem; color: var(--brass); }
p { margin: 0; }

ul { display: grid; grid-template-columns: repeat(3, 1fr); gap: 0.5rem; margin: 0; padding: 0; }

li {
  display: flex;
  flex-direction: column;
  align-items: center;
  gap: 0.3rem;
  margin: 0;
  font-size: 0.85rem;
  line-height: 1.2;
  color: var(--muted-foreground);
}

li :global(svg) { width: 2.4rem; height: 2.4rem; stroke-width: 1.2; }
li:not(.earned) .honor { text-decoration: line-through; }

.earned { color: var(--foreground); }

.earned :global(svg) {
  fill: var(--brass);
  color: var(--brass);
  animation: shine 0.4s 0.2s ease-out backwards;
}

.earned:nth-child(2) :global(svg) { animation-delay: 0.4s; }
.earned:nth-child(3) :global(svg) { animation-delay: 0.6s; }

.sharing { display: flex; align-items: center; justify-content: space-between; gap: 0.5rem; }
.streak b { color: var(--brass); }
.onward { display: flex; flex-wrap: wrap; gap: 0.5rem; }
.onward button { flex: 1 1 auto; }
label { margin: 0; font-size: 0.85rem; }

@keyframes rise { from { translate: 0 10px; opacity: 0; } }
@keyframes shine { from { scale: 0; rotate: -90deg; } 70% { scale: 1.25; } }
