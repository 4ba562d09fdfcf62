path { fill: none; stroke-linecap: round }
.grit { stroke: #f0d5ac; stroke-width: 0.5; stroke-dasharray: 0 1.3 0.1 2.4 0 0.9 0 3.3 }
.groan path { stroke: var(--feel); stroke-width: 0.5 }

text {
  font-family: var(--font-heading);
  font-style: italic;
  font-weight: 700;
  text-anchor: middle;
  fill: var(--feel);
  stroke: #1d110c;
  stroke-width: 1.2;
  stroke-linejoin: round;
  paint-order: stroke;
}

@media (prefers-reduced-motion: no-preference) {
  .grit { animation: trickle 0.3s linear infinite }
  .groan { animation: quaver 0.09s infinite alternate }
}

@keyframes trickle { to { stroke-dashoffset: -8 } }
@keyframes quaver { to { translate: -0.25px 0.2px } }
