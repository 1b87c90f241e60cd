.grass { fill: var(--grass) }
.dark-grass { fill: var(--grass-dark) }
.tuft { fill: none; stroke: #7db052; stroke-width: 2.5; stroke-linecap: round }
