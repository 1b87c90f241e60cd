svg { display: block; width: 100%; overflow: visible }

.squares {
  position: absolute;
  inset: 0;
  display: grid;
  grid-template: repeat(7, 1fr) / repeat(7, 1fr);
}

.squares button {
  min-width: 0;
  min-height: 0;
  padding: 0;
  border-radius: 6px;
  background: none;
  cursor: pointer;
  touch-action: manipulation;
}

.squares button:focus-visible { outline: 3px solid #1d3312; outline-offset: -3px }

@media (hover: hover) {
  .squares button:hover { background: none; box-shadow: inset 0 0 0 3px #ffffffa0 }
}
