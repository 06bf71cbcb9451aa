.help { width: min(36rem, 100vw - 1rem); }

ol { display: grid; gap: 0.5rem; margin: 0; padding-left: 1.25rem; }
li { margin: 0; color: var(--muted-foreground); }
b { color: var(--foreground); }

figure { margin: 1rem 0; padding: 0.75rem; border-radius: 10px; background: #f3e8cf; }
figcaption { margin-top: 0.4rem; text-align: center; color: var(--ink); }

figure svg { display: block; width: 100%; max-width: 24rem; margin: 0 auto; }
path { fill: none; stroke: var(--carpet); stroke-width: 9; }
rect { fill: var(--paper); stroke: #c4ae84; stroke-width: 2; }
text { text-anchor: middle; fill: var(--ink); }
.word { font: 700 19px var(--font-word); }
.note { font: italic 15px var(--font-heading); }
