.pen { display: flex; flex-wrap: wrap; gap: 0.7rem }

button, a {
  height: 3.6rem;
  border-radius: 14px;
  font-weight: 700;
}

button { padding-inline: 1.6rem; border: 2px dashed var(--primary); color: var(--primary-text); background: var(--chosen) }

a {
  display: flex;
  gap: 0.6rem;
  align-items: center;
  padding: 0 1rem 0 0.4rem;
  border: 1px solid var(--border);
  line-height: 1.2;
  color: inherit;
  background: var(--card);
  text-decoration: none;
}

.picture { width: 2.9rem; padding: 0.1rem; border-radius: 10px; background: var(--grass) }
small { display: block; font-weight: 400; color: var(--muted-foreground) }
