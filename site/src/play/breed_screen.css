.game { max-width: 74rem; margin: 0 auto; padding: 0 1rem 3rem }
header { display: flex; gap: 0.5rem 0.7rem; align-items: center; padding: 0.7rem 0 0.9rem }
.picture { flex: none; width: 3.6rem; padding: 0.15rem; border-radius: 50%; background: var(--grass) }
hgroup { flex: 1; min-width: 0 }
.game h1 { font-size: 1.65rem; line-height: 1.15 }
hgroup p { margin: 0; font-size: 0.92rem; font-style: italic; line-height: 1.3; color: var(--muted-foreground) }

/* The board is as large as it can be while its buttons stay in the window. */
.sides {
  /* The height of all else on its side, as measured: 5rem of header, 2.6 of toolbar, two gaps of 0.55
     and 3.9 of counter, with 1.2 to spare below. Change this when one of those changes. */
  --around-board: 13.8rem;
  margin: 0;
  padding: 0;
  display: grid;
  grid-template-columns: clamp(26rem, min(100dvh - var(--around-board), 48vw), 38rem) minmax(0, 1fr);
  gap: 1.2rem 1.8rem;
  align-items: start;
}

/* The notice of unsaved play takes 2.5rem more, when it's one line. */
:global(#unsaved) ~ .game .sides { --around-board: 16.3rem }

.game :global(.board-side) { display: grid; gap: 0.55rem }
.game :global(.paper-side) { display: grid; grid-template-columns: minmax(0, 1fr); gap: 1.2rem }

/* The board only stays in view where all of it fits, or its foot couldn't be scrolled to. */
@media (width >= 56rem) and (height >= 38rem) {
  .game :global(.board-side) { position: sticky; top: 0.5rem }
}

@media (width < 56rem) {
  .game { max-width: 36rem; padding-inline: 0.7rem }
  header { flex-wrap: wrap; padding-bottom: 0.6rem }
  header :global([role="tablist"]) { width: 100% }
  header :global([role="tab"]) { flex: 1; justify-content: center }
  .sides { grid-template-columns: minmax(0, 1fr) }
}

/* With large text on a phone (style.css), the breed's name gets a row of its own. */
@media (width < 21rem) {
  hgroup { flex-basis: 100% }
}
