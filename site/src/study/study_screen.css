.counter {
  display: flex;
  gap: 0.8rem;
  align-items: center;
  padding: 0.5rem 0.6rem 0.5rem 1rem;
  border: 1px solid var(--border);
  border-radius: 14px;
  background: var(--card);
}

.counter p { flex: 1; margin: 0; line-height: 1.35 }
.counter button { height: 2.8rem; padding-inline: 1.6rem; font-size: 1.1rem; font-weight: 700 }
