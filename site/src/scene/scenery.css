.stars { stroke: #e6e9ff; stroke-linecap: round }
.joints { fill: none; stroke: #000; stroke-width: 0.45; opacity: 0.3 }
.rivets { stroke: #54464a; stroke-width: 1.3; stroke-linecap: round; stroke-dasharray: 0 13 }
.frame-stone { stroke: #21120f; stroke-width: 0.6; stroke-linejoin: round }
