.rosette { position: relative; display: block; flex: none; width: 1.8em; color: var(--muted-foreground); opacity: 0.55 }
.shape { display: block; width: 100%; fill: var(--card); stroke: currentColor; stroke-width: 1.5; stroke-linejoin: round }
.rosette > :global(svg:last-child) { position: absolute; top: 0.42em; left: 0.42em; width: 0.96em; height: 0.96em }

.won { color: white; opacity: 1 }
.won .shape { fill: var(--silk); stroke: #fff3c4; stroke-width: 2; filter: drop-shadow(0 1px 1px #0006) }
.sharp_eye { --silk: #3554b8 }
.all_home { --silk: #c93a20 }
.shortest { --silk: #b87b00 }
