.chosen { fill: #ffffff70; stroke: #3554b8; stroke-width: 4 }
.hint { fill: none; stroke: #d9480f; stroke-width: 7; stroke-dasharray: 14 7.4 }

.leaping { animation: go-straight 400ms ease-in-out }
.leaping > .body { animation: bound 200ms ease-out 2 alternate }
.leaping.turning { animation: go-round 560ms ease-in-out }
.leaping.turning > .body { animation: bound 140ms ease-out 4 alternate }
:not(.leaping) > .glad { animation: bound 240ms ease-out var(--wait) 8 alternate }

@keyframes go-straight {
  from { translate: var(--from-x) var(--from-y) }
}

@keyframes go-round {
  from { translate: var(--from-x) var(--from-y) }
  50% { translate: var(--corner-x) var(--corner-y) }
}

@keyframes bound {
  to { translate: 0 -38px; rotate: -8deg }
}
