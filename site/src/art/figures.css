.figure { stroke: #3a312b; stroke-width: 2; stroke-linejoin: round; stroke-linecap: round }
.shadow { fill: #1f3a12; opacity: 0.2; stroke: none }
.leg-edges { stroke-width: 8.5 }
.legs { stroke-width: 4.5 }
.curls { fill: none; stroke-width: 2.2 }
.marking { fill: #a5673f; stroke: none }
.bell { fill: #f4c430 }
.horn { fill: #f1dfb4; stroke-width: 1.8 }
.nose { fill: #e08f8a; stroke: #e08f8a; stroke-width: 1.5 }
.snore { fill: none; stroke: #3f5a2c; stroke-width: 2.4 }
.clover-bed { fill: #f3b8e0; stroke: #a8408c; stroke-width: 3 }
.clover-leaf { fill: #1f7a45; stroke: #11472a; stroke-width: 2; stroke-linejoin: round }
.portrait { display: block; width: 100% }

.eyes { stroke: none; animation: blink 5s infinite }

@keyframes blink {
  0%, 94%, 100% { scale: 1 1 }
  97% { scale: 1 0.1 }
}
