.plan { color: #fff; fill: rgb(255 255 255 / 0.3) }
.reach-edge { fill: rgb(255 240 215 / 0.1); stroke: #1d110c; stroke-width: 1.3 }
.reach { fill: none; stroke: #fff; stroke-width: 0.6; stroke-dasharray: 2 1.4 }
.foot { fill: #fff; stroke: #1d110c; stroke-width: 0.4 }

.mark { color: var(--gold); fill: rgb(255 217 138 / 0.16) }
.tag circle { fill: var(--gold); stroke: #1d110c; stroke-width: 0.5 }
