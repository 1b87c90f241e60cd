@import "stet/look";

@palette { color: #3d7a3a; gray: warm }

:root {
  --background: light-dark(#f8f4e8, #181d22);
  --card: light-dark(#fffdf7, #222930);
  --border: light-dark(#e0d8c2, #39424b);
  --chosen: light-dark(#e8f3dc, #2c4230);
  --theory: light-dark(#3554b8, #a3b8ff);
  --theory-wash: light-dark(#e8edfb, #29334e);
  --wrong: light-dark(#b3361f, #ff9c88);
  --font-size: 16px;
  --font-heading: "Iowan Old Style", "Palatino Linotype", Palatino, Georgia, serif;
  --radius: 10px;

  /* A pasture is in daylight whatever the page's colors are. */
  --grass: #a5d178;
  --grass-dark: #98c76b;
}

h1, h2, h3 { font-family: var(--font-heading); font-weight: 700; letter-spacing: 0 }

/* A sheet of paper beside the board. */
.sheet {
  display: grid;
  grid-template-columns: minmax(0, 1fr);
  gap: 0.7rem;
  padding: 0.9rem 1rem 1rem;
  border: 1px solid var(--border);
  border-radius: 16px;
  background: var(--card);
}

.sheet h2 { margin: 0; font-size: 1.25rem }
.sheet > p { margin: 0 }

/* A rule in words. */
.sentence { font: italic 1.12rem/1.35 var(--font-heading); color: var(--theory) }

/* The inside of a dialog that gives good or bad news. */
.verdict { display: grid; gap: 0.7rem; justify-items: center; text-align: center }
.verdict > h2 { margin: 0; font-size: 1.6rem }
.verdict > p { margin: 0 }

/* Large text on a phone. In a media query a rem is the browser's font size, so 21rem is 336 pixels
   as a rule, and 504 with a font of 24. A query can't read a variable, so other sheets repeat it. */
@media (width < 21rem) {
  button, .button { max-width: 100%; white-space: normal }
}

/* Stet's look would turn forced colors off in whatever is chosen, and let ours show through. It keeps
   its neighbors' colors instead, and gets a heavy ring. The stage's tabs have none of our colors. */
@media (forced-colors: active) {
  [aria-pressed="true"], [aria-current="true"], .builder [aria-selected="true"] {
    position: relative;
    forced-color-adjust: auto;
    color: ButtonText;
    background: ButtonFace;
  }

  :is([aria-pressed="true"], [aria-current="true"], .builder [aria-selected="true"])::after {
    content: "";
    position: absolute;
    inset: -3px;
    border: 4px solid Highlight;
    border-radius: inherit;
  }
}

@media (prefers-reduced-motion: reduce) {
  *, ::before, ::after { animation: none !important; transition: none !important }
}
