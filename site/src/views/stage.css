.in-cloakroom { --floor: #f3e8cf; --floor-shade: #c4ae84; --floor-carpet: #dfcda6; }
.in-tearoom { --floor: #f8e6e0; --floor-shade: #cfa79d; --floor-carpet: #e8c8bf; }
.in-library { --floor: #ecd9b8; --floor-shade: #b3946a; --floor-carpet: #d5b990; }
.in-terrace { --floor: #e3edd3; --floor-shade: #a1b58a; --floor-carpet: #c5d5ad; }
.in-cellars { --floor: #dcdde2; --floor-shade: #999cab; --floor-carpet: #bfc1cc; }

.stage {
  position: relative;
  display: flex;
  flex-direction: column;
  min-height: 0;
  overflow: hidden;
  color: var(--ink);
  border: 3px solid #b98f35;
  border-radius: 16px;
  background:
    radial-gradient(ellipse at center, rgb(255 255 255 / 0.45), transparent 65%, rgb(70 45 10 / 0.16)),
    repeating-conic-gradient(from 45deg, rgb(90 60 20 / 0.045) 0 25%, transparent 0 50%) center / 72px 72px,
    var(--floor);
  box-shadow: 0 0 0 3px #081a15, 0 14px 40px rgb(0 0 0 / 0.4);
}

.floor { flex: 1; min-height: 0; padding: 0.5rem 1rem; }

/* The lines above and below the map have fixed heights, so that what they say never moves it. */
.top {
  display: flex;
  flex: none;
  height: 2.2rem;
  align-items: center;
  justify-content: space-between;
  gap: 1rem;
  padding: 0.7rem 1.1rem 0;
}

q { font: italic 1.2rem/1.25 var(--font-heading); }

.exits { display: flex; flex: none; align-items: center; gap: 0.5rem; margin: 0; font-weight: 700; }
.exit-count { min-width: 8.2em; text-align: right; font-variant-numeric: tabular-nums; }
.signs { display: flex; gap: 2px; }
.sign { width: 1.3rem; height: 1.3rem; }

.caption {
  display: grid;
  flex: none;
  place-content: center;
  height: 2.65rem;
  padding: 0 0.75rem 0.4rem;
  text-align: center;
}

.caption p { margin: 0; font-weight: 600; }
.caption button { margin-left: 0.75rem; }
.refusal { color: #8f1c2d; }

.legend {
  display: flex;
  flex-wrap: wrap;
  justify-content: center;
  gap: 0.1rem 1.5rem;
  margin: 0;
  padding: 0;
  font-size: 0.9rem;
}

.legend li { display: flex; align-items: center; gap: 0.35rem; margin: 0; }

.swatch {
  width: 1.2rem;
  height: 0.95rem;
  border: 2px solid var(--usher);
  border-radius: 4px;
  background: var(--usher-pale);
}

.papers span {
  position: absolute;
  top: -3rem;
  width: 1.4rem;
  height: 1.9rem;
  border: 4px solid #fff;
  background: repeating-linear-gradient(#b9b2a2 0 1px, #fff 1px 4px);
  box-shadow: 0 1px 3px rgb(0 0 0 / 0.35);
  animation: flutter linear both;
}

.papers span:nth-child(even) { --spin: -1; }

@keyframes flutter {
  to {
    top: 110%;
    transform: translateX(calc(var(--spin, 1) * 4rem)) rotate3d(1, 1, 1, calc(var(--spin, 1) * 620deg));
  }
}

@media (width < 80rem) {
  .top { height: 3.7rem; }
}

@media (max-width: 66rem) {
  .top { height: 3.4rem; gap: 0.5rem; padding: 0.4rem 0.7rem 0; }
  .caption { height: 3.4rem; line-height: 1.1; }
  q { font-size: 1rem; line-height: 1.1; }
  .exits { flex-direction: column; align-items: end; gap: 0.1rem; font-size: 0.8rem; }
  .sign { width: 1rem; height: 1rem; }
  .legend { column-gap: 0.7rem; font-size: 0.75rem; }
}

@media (max-width: 52rem) {
  .floor { flex: none; padding: 0; }
  .caption { height: auto; min-height: 2.4rem; line-height: inherit; }

  /* A notice that's scrolled to stops short of a toast. */
  :global(html:has(.toast)) .caption p { scroll-margin-bottom: 7rem; }
}
