.grass { fill: var(--grass) }
.dark-grass { fill: var(--grass-dark) }
.tuft { fill: none; stroke: #7db052; stroke-width: 2.5; stroke-linecap: round }
.fold rect { fill: #f6dd8e; stroke: #b98a2e; stroke-width: 4 }
.straw { fill: none; stroke: #d5ae4c; stroke-width: 3.5; stroke-linecap: round }
.barn { fill: #dcb555 }
