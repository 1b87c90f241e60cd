.tracks { fill: none; stroke: #3554b8; stroke-width: 5; stroke-linecap: round; stroke-linejoin: round; opacity: 0.35 }
.ring { fill: #f4f7ff; stroke: #3554b8; stroke-width: 6 }

.reached, .refused { stroke: white; stroke-width: 5; stroke-linecap: round; stroke-linejoin: round }
.reached circle { fill: #1d6b34 }
.refused circle { fill: #c93a20 }
.reached path, .refused path { fill: none; stroke-width: 8 }
