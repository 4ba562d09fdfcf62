path { fill: none; stroke-linecap: round }
.halo { stroke-opacity: 0.36 }
.swatch { width: 2.2rem; height: 1.3rem }
.glow-pit .halo { stroke-opacity: 0.18 }
