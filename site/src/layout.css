.alert {
  display: flex;
  gap: 1rem;
  align-items: center;
  justify-content: center;
  margin: 0;
  padding: 0.5rem 1rem;
  border-radius: 0;
}

p { margin: 0 }
button { flex: none }
