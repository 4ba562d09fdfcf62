path { stroke: #f3e5cf; stroke-width: 0.25; stroke-linejoin: round }

@media (prefers-reduced-motion: no-preference) {
  .bursting path { animation: burst 1s ease-in }
}

@keyframes burst {
  from { translate: var(--from-x) var(--from-y); rotate: var(--from-angle); scale: 1.67; animation-timing-function: ease-out }
  35% { translate: calc(var(--from-x) + var(--aside)) calc(var(--from-y) * 1.3 - 3px); scale: 1.2 }
}
