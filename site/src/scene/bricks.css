.clay { stroke: #1d110c; stroke-width: 0.3; stroke-linejoin: round }
.lit-edge, .shaded-edge { fill: none; stroke-width: 0.4 }
.lit-edge { stroke: rgb(255 235 205 / 0.2) }
.shaded-edge { stroke: rgb(20 8 4 / 0.3) }
.ash { fill: rgb(205 212 228 / 0.27); stroke: #d5d9e2; stroke-width: 0.5; stroke-linejoin: round }
.specks { stroke: rgb(35 18 10 / 0.35); stroke-width: 0.35; stroke-linecap: round }
.number { font: 700 3.5px var(--font-heading); font-variant-numeric: lining-nums; text-anchor: middle; text-rendering: geometricPrecision }
.number { fill: #ffe9c7; stroke: #2b170e; stroke-width: 0.9; stroke-linejoin: round; paint-order: stroke }
.flush .number { fill: none; stroke: none }
.shadow { fill: rgb(10 5 5 / 0.4) }
.scorched { fill: #b3835a; stroke: #4a2c1a; stroke-width: 0.25; stroke-linejoin: round }

@media (prefers-reduced-motion: no-preference) {
  .straining, .shuddering { animation: shudder 0.07s infinite alternate }
  .carried { animation: carry 0.7s cubic-bezier(0.45, 0, 0.2, 1) }
}

@keyframes shudder { from { translate: -0.15px 0.1px } to { translate: 0.15px -0.1px } }

@keyframes carry {
  from { translate: var(--from-x) var(--from-y); rotate: var(--from-angle); scale: 1.16 }
  35% { scale: 1.4 }
}
