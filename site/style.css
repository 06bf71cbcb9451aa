@import "stet/look";

@palette { color: #1f6b52 }

/* The page is the green and brass of the Commons by day and by night, and the map is its lit floor. */
:root {
  color-scheme: dark;
  --font-heading: "Iowan Old Style", "Palatino Linotype", Palatino, Georgia, "Liberation Serif", serif;
  --font-word: ui-monospace, "SF Mono", Menlo, Consolas, "DejaVu Sans Mono", monospace;
  --radius: 10px;

  --background: #0f2a23;
  --card: #173a30;
  --popover: #173a30;
  --border: #2f5a4c;
  --foreground: #f6efdd;
  --muted-foreground: #b4c8bb;
  --secondary: #28513f;
  --secondary-foreground: #f6efdd;
  --muted: #1d4438;
  --accent: #33644f;
  --input: #6f9484;
  --primary: #e9c46a;
  --primary-foreground: #261d05;
  --primary-text: #e9c46a;
  --ring: #e9c46a;

  --brass: #e9c46a;
  --ink: #26202b;
  --paper: #fffdf6;
  --carpet: #a32638;
  --exit: #0c7a45;
}

.pike { --usher: #2563c4; --usher-pale: #d6e6fd; --usher-bright: #93bdff; }
.mace { --usher: #b9540a; --usher-pale: #ffdfba; --usher-bright: #ffb870; }

h1, h2, h3 { font-family: var(--font-heading); }

@media (prefers-reduced-motion: reduce) {
  *, ::before, ::after { animation: none !important; transition: none !important; }
}
