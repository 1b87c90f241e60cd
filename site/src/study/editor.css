.toolbar { display: flex; gap: 0.15rem; align-items: center }
.tools { display: flex; flex: 1; gap: 0.35rem }
.tools button { gap: 0.3rem; height: 2.6rem; padding: 0 0.7rem 0 0.4rem; background: var(--card) }
.tools svg { flex: none; width: 2.1rem; height: 2.1rem }

.tools button[aria-pressed="true"] {
  border-color: var(--primary);
  color: inherit;
  background: var(--chosen);
  box-shadow: inset 0 0 0 1px var(--primary);
}

.subject { transition: translate 120ms ease-out }
.advice { margin: 0; font-size: 0.85rem; text-align: center; color: var(--muted-foreground) }

@media (width < 30rem) {
  .tools button { flex: 1; flex-direction: column; gap: 0; height: auto; padding: 0.2rem; font-size: 0.8rem }
}
