@import "stet/look";

@palette { color: #1f6b52 }

/* The page is the green and brass of the Commons by day and by night, and the map is its lit floor. */
:root {
  color-scheme: dark;
  --font-heading: "Iowan Old Style", "Palatino Linotype", Palatino, Georgia, "Liberation Serif", serif;
  --font-word: ui-monospace, "SF Mono", Menlo, Consolas, "DejaVu Sans Mono", monospace;
  --radius: 10px;

  --brass: #e9c46a;
  --ink: #26202b;
  --paper: #fffdf6;
  --carpet: #a32638;
  --exit: #0c7a45;
}

/* The page is always dark, so only the dark palette is changed. */
:root:has(.dark) {
  --background: #0f2a23;
  --card: #173a30;
  --popover: #173a30;
  --muted: #1d4438;
  --secondary: #28513f;
  --selected: #28513f;
  --accent: #2d5a47;
  --border: #2f5a4c;
  --input: #8cb0a0;
  --foreground: #f6efdd;
  --muted-foreground: #c2d4c8;
  --primary: #e9c46a;
  --primary-hover: #f5d78b;
  --primary-foreground: #261d05;
  --primary-text: #f0cf7d;
  --ring: #e9c46a;
}

.pike { --usher: #2563c4; --usher-pale: #d6e6fd; --usher-bright: #93bdff; }
.mace { --usher: #b9540a; --usher-pale: #ffdfba; --usher-bright: #ffb870; }

h1, h2, h3 { font-family: var(--font-heading); }

@media (prefers-reduced-motion: reduce) {
  *, ::before, ::after { animation: none !important; transition: none !important; }
}
