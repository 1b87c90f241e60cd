aside {
  display: flex;
  gap: 0.5rem;
  align-items: center;
  margin: 0 -1rem -1rem;
  padding: 0.35rem 0.6rem 0.35rem 1rem;
  border-radius: 0 0 15px 15px;
  background: light-dark(#fbf1d3, #38331f);
}

p { flex: 1; margin: 0; font: italic 1.05rem/1.35 var(--font-heading) }
button { flex: none }

/* With large text on a phone (style.css), the button goes below the shepherd's words. */
@media (width < 21rem) {
  aside { flex-wrap: wrap }
  p { flex-basis: 100% }
}
