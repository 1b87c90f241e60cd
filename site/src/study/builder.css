.builder { display: grid; grid-template-columns: minmax(0, 1fr); gap: 0.6rem }
.builder > button { justify-self: start }

.builder :global([role="tablist"]) {
  display: grid;
  grid-template-columns: repeat(6, 1fr);
  gap: 0.4rem 0.3rem;
  margin: 0;
  padding: 2px;
  border: 0;
  overflow: visible;
  box-shadow: none;
}

.builder.two-slots :global([role="tablist"]) { grid-template-columns: 1fr 1fr }

.builder :global([role="tab"]) {
  align-items: start;
  min-width: 0;
  height: auto;
  margin: 0;
  padding: 0.3rem 0.1rem;
  border: 1px solid var(--border);
  border-radius: 10px;
  color: var(--foreground);
  background: var(--background);
  white-space: normal;
}

.builder :global([role="tab"][aria-selected="true"]) {
  border-color: var(--theory);
  background: var(--theory-wash);
  box-shadow: 0 0 0 1.5px var(--theory);
}

/* The second way of moving starts a new row. */
.builder :global([role="tab"]:has(.second-way[data-place="heading"])) { grid-column-start: 1 }

.builder :global([role="tabpanel"]) {
  container-type: inline-size;
  margin: 0;
  padding: 0.55rem;
  border-radius: 12px;
  background: var(--theory-wash);
}

.slot, .tray button {
  display: flex;
  flex-direction: column;
  gap: 0.15rem;
  align-items: center;
  font-size: 0.8rem;
  font-weight: 600;
  line-height: 1.15;
  text-align: center;
}

.slot { width: 100% }
.slot small { font-size: 0.72rem; font-weight: 400; color: var(--muted-foreground) }

.tray { display: grid; grid-auto-flow: column; grid-auto-columns: 1fr; gap: 0.35rem }

/* Six parts take two rows of three, unless each can have 5rem of one row. */
@container (width < 31.75rem) {
  .tray:has(> :nth-child(6)) { grid-auto-flow: row; grid-template-columns: repeat(3, 1fr) }
}

.tray button {
  justify-content: start;
  min-height: 4.7rem;
  padding: 0.45rem 0.25rem 0.2rem;
  border-radius: 9px;
  background: var(--card);
  box-shadow: 0 1px 2px #0003;
}

.tray button[aria-pressed="true"] { box-shadow: 0 0 0 2.5px var(--theory) }
.meaning { margin: 0.5rem 0.2rem 0; font-size: 0.88rem }

@media (width < 36rem), (56rem <= width < 68rem) {
  .builder :global([role="tablist"]) { grid-template-columns: repeat(3, 1fr) }
}

/* With large text on a phone (style.css), slots and parts take two columns. `.builder` makes
   the tray's selector as specific as the one for six parts, so this later one wins. */
@media (width < 21rem) {
  .builder :global([role="tablist"]) { grid-template-columns: 1fr 1fr }
  .builder .tray { grid-auto-flow: row; grid-template-columns: 1fr 1fr }
}
