.dial { width: var(--dial-size, 4.5rem); height: var(--dial-size, 4.5rem); flex: none; fill: var(--gilt) }
.face { fill: var(--enamel); stroke: var(--gilt); stroke-width: 2.5 }
.ring { fill: none; stroke: var(--gilt); stroke-width: .6 }
text { font: bold 10px var(--font-heading); text-anchor: middle }
.minute-hand, .boss { fill: #fff3cf }
.ghost-hand { stroke: #ff6f61; stroke-width: 2.4; stroke-linecap: round }
