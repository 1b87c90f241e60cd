.toolbar { container-type: inline-size; display: flex; gap: 0.15rem; align-items: center }
.tools { display: flex; flex: 1; gap: 0.35rem }
.tools button { gap: 0.3rem; height: 2.6rem; padding: 0 0.7rem 0 0.4rem; background: var(--card) }
.tools svg { flex: none; width: 2.1rem; height: 2.1rem; border-radius: 7px; background: light-dark(transparent, var(--grass)) }

.tools button[aria-pressed="true"] {
  border-color: var(--primary);
  color: inherit;
  background: var(--chosen);
  box-shadow: inset 0 0 0 1px var(--primary);
}

.subject { transition: translate 120ms ease-out }
.bubble { animation: pop 300ms cubic-bezier(0.3, 1.6, 0.6, 1) }
.bubble path { fill: #fff6c9; stroke: #3a312b; stroke-width: 2.5; stroke-linejoin: round }
.bubble text { font: 700 29px var(--font-sans); text-anchor: middle; fill: #2c2522 }

@keyframes pop {
  from { scale: 0 }
}

/* Over a small board the words go under the pictures, and take no height from the board. */
@container (width < 34rem) {
  .tools button { flex: auto; flex-direction: column; gap: 0; padding: 0 0.2rem; font-size: 0.8rem; line-height: 1.1 }
  .tools svg { width: 1.5rem; height: 1.5rem }
}

@media (width < 30rem) {
  .tools { gap: 0.2rem }
  .tools button { height: auto; padding: 0.2rem; line-height: 1.4 }
  .tools svg { width: 2.1rem; height: 2.1rem }
}

/* With large text on a phone (style.css), Undo and Clear go below the tools, which may wrap. */
@media (width < 21rem) {
  .toolbar { flex-wrap: wrap; justify-content: end }
  .tools { flex: 100%; flex-wrap: wrap }
}
