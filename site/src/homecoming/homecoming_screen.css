.toolbar { display: flex; flex-wrap: wrap; gap: 0.35rem }
.toolbar button { height: 2.6rem; background: var(--card) }
.toolbar .end { margin-left: auto }

.remark {
  margin: 0;
  padding: 0.75rem 1rem;
  border: 1px solid var(--border);
  border-radius: 14px;
  text-align: center;
  background: var(--card);
}

.tally { display: grid; grid-template-columns: repeat(3, 1fr); gap: 0.5rem; margin: 0 }
.tally div { display: block; padding: 0.5rem; border-radius: 10px; text-align: center; background: var(--background) }
.tally dt { font-size: 0.85rem; font-weight: 400; color: var(--muted-foreground) }
.tally dd { margin: 0; font: 700 1.7rem/1.2 var(--font-heading) }
