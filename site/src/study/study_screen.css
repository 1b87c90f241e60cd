.counter {
  display: flex;
  flex-wrap: wrap;
  gap: 0 0.8rem;
  align-items: center;
  padding: 0.5rem 0.6rem 0.5rem 1rem;
  border: 1px solid var(--border);
  border-radius: 14px;
  background: var(--card);
}

.counter > div { flex: 1 }
.counter p { margin: 0; line-height: 1.35 }
.counter strong { white-space: nowrap }
.counter .invitation { width: 100%; font-size: 0.92rem; font-weight: 600; color: var(--theory) }
.counter .invitation:not(:empty) { margin-bottom: 0.3rem }
.prediction { font-size: 0.92rem; color: var(--theory) }

/* This ring is the key to the ones on the board. */
.prediction::before {
  content: "";
  display: inline-block;
  width: 0.75em;
  height: 0.75em;
  margin-right: 0.35em;
  border: 2px solid;
  border-radius: 50%;
}

.counter button { height: 2.8rem; padding-inline: 1.6rem; font-size: 1.1rem; font-weight: 700 }

/* With large text on a phone (style.css), Count goes below the numbers. */
@media (width < 21rem) {
  .counter > div { flex-basis: 100%; margin-bottom: 0.4rem }
}
