.tracks { fill: none; stroke: #3554b8; stroke-width: 5; stroke-linecap: round; stroke-linejoin: round; opacity: 0.35 }
.ring { fill: #f4f7ff; stroke: #3554b8; stroke-width: 6 }
