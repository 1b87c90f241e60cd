/* It's as high with the offer as without, so that the notes don't move as that comes and goes. */
header { display: flex; flex-wrap: wrap; gap: 0 0.5rem; align-items: center; min-height: 2.5rem; margin-bottom: 0.25rem }
h2 { flex: 1; margin: 0; font-size: 1.25rem }
header p { margin: 0; font-size: 0.92rem }

/* In a long notebook, the offer stays in sight of the note that went. */
.offering { position: sticky; top: 0; z-index: 1; margin-inline: -0.25rem; padding-inline: 0.25rem; background: var(--background) }
li button { scroll-margin-top: 3rem }

ol {
  display: grid;
  grid-template-columns: repeat(auto-fill, minmax(6rem, 1fr));
  gap: 0.6rem;
  margin: 0;
  padding: 0;
  list-style: none;
}

li { display: grid; margin: 0 }

.advice {
  grid-column: span 2;
  gap: 0.4rem;
  place-content: center;
  padding: 0.8rem;
  border: 2px dashed var(--border);
  border-radius: 10px;
  font-size: 0.92rem;
  text-align: center;
  color: var(--muted-foreground);
}

.advice p { margin: 0 }
.advice:only-child { grid-column: 1 / -1; padding: 1.4rem }

.entry {
  grid-template-rows: 1fr auto;
  border: 1px solid var(--border);
  border-radius: 10px;
  background: var(--card);
  animation: pin 250ms ease-out;
}

.entry:has([aria-current="true"]) { border-color: var(--primary); box-shadow: 0 0 0 2px var(--primary) }

.note {
  position: relative;
  display: flex;
  flex-wrap: wrap;
  gap: 0.15rem 0;
  align-content: start;
  align-items: center;
  justify-content: space-between;
  padding: 0.35rem 0.35rem 0.15rem;
  border-radius: 9px 9px 0 0;
}

.remove {
  height: 1.75rem;
  min-height: 0;
  border: 0;
  border-top: 1px solid var(--border);
  border-radius: 0 0 9px 9px;
  font-size: 0.75rem;
  color: var(--muted-foreground);
}

svg { width: 100%; height: auto; border-radius: 6px }
.count { padding-left: 0.2rem; font: 700 1.3rem/1.3 var(--font-heading) }
.with-clover { width: 100%; padding-left: 0.2rem; font-size: 0.8rem; font-weight: 600; line-height: 1.15; text-align: start; color: light-dark(#9c1c7c, #f3b8e0) }
.fit { display: flex; gap: 0.1rem; align-items: center; font-size: 0.8rem; color: var(--primary-text) }
.fit.wrong { padding-bottom: 0.1rem; font-size: 0.75rem; font-weight: 600; line-height: 1.15; color: var(--wrong) }

.fence { fill: #8a5526 }
.companion { fill: #6b6259; stroke: #e6dac8; stroke-width: 12 }
.clover { fill: #c2279b }
.sheep { fill: white; stroke: #2c2522; stroke-width: 16 }

@keyframes pin {
  from { scale: 0.7; opacity: 0 }
}
