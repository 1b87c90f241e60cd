.board {
  display: grid;
  grid-template: "rows field" auto ". files" 1.25rem / 1.25rem 1fr;
  padding: 0.6rem 0.6rem 0 0;
  border-radius: 16px;
  background: #4a7439;
  box-shadow: 0 6px 18px -8px #1c3310aa;
  user-select: none;
}

.rows, .files { display: grid; place-items: center; font-size: 0.75rem; color: #eef7e2 }
.rows { grid-area: rows }
.files { grid-area: files; grid-auto-flow: column; grid-auto-columns: 1fr }
.field { grid-area: field; position: relative }
svg { display: block; width: 100%; overflow: visible }

.squares {
  position: absolute;
  inset: 0;
  display: grid;
  grid-template: repeat(7, 1fr) / repeat(7, 1fr);
}

.squares button {
  min-width: 0;
  min-height: 0;
  padding: 0;
  border-radius: 6px;
  background: none;
  cursor: pointer;
  touch-action: manipulation;
}

.squares button:focus-visible { outline: 3px solid #1d3312; outline-offset: -3px }

@media (hover: hover) {
  .squares button:hover { background: none; box-shadow: inset 0 0 0 3px #ffffffa0 }
}
