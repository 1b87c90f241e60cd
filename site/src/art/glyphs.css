svg { flex: none; width: 3.3rem; height: 2.06rem; stroke-linecap: round; stroke-linejoin: round }
.track { fill: none; stroke: var(--theory); stroke-width: 2.5 }
.start { fill: var(--foreground) }
.landing { fill: var(--card); stroke: var(--theory); stroke-width: 2.5 }
.fence { fill: none; stroke: #b97d45; stroke-width: 3 }
.companion { fill: #cdbba3; stroke: #8a7361; stroke-width: 2 }
