header { display: flex; flex-wrap: wrap; gap: 0.2rem 1rem; align-items: center; justify-content: space-between }
header label { margin: 0; font-size: 0.88rem }
.sentence { margin: 0; font: italic 1.12rem/1.35 var(--font-heading); color: var(--theory) }
