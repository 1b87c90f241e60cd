@import "stet/look";

@palette { color: #3d7a3a; gray: warm }

:root {
  --background: light-dark(#f8f4e8, #181d22);
  --card: light-dark(#fffdf7, #222930);
  --border: light-dark(#e0d8c2, #39424b);
  --chosen: light-dark(#e8f3dc, #2c4230);
  --font-size: 16px;
  --font-heading: "Iowan Old Style", "Palatino Linotype", Palatino, Georgia, serif;
  --radius: 10px;

  /* A pasture is in daylight whatever the page's colors are. */
  --grass: #a5d178;
  --grass-dark: #98c76b;
}

h1, h2, h3 { font-family: var(--font-heading); font-weight: 700; letter-spacing: 0 }

@media (prefers-reduced-motion: reduce) {
  *, ::before, ::after { animation: none !important; transition: none !important }
}
