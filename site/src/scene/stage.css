.stage { position: relative; overflow: clip; container-type: size; user-select: none; -webkit-user-select: none }

/* A narrow window shows only --reach centimeters each side of the middle, so that the door stays large. */
@property --reach { syntax: "<number>"; inherits: false; initial-value: 77 }
.frame { position: absolute; left: 50%; bottom: 0; translate: -50% 0; width: min(150cqh, 100cqw); aspect-ratio: 3 / 2 }
@container (aspect-ratio < 1.1) { .frame { width: min(150cqh, 15000cqw / var(--reach)) } }
@media (prefers-reduced-motion: no-preference) { .frame { transition: --reach 0.5s, opacity 0.15s } }
[aria-busy="true"] .frame { opacity: 0; transition: none }

svg { position: absolute; inset: 0; width: 100%; height: 100%; max-width: none; overflow: visible }
#door { will-change: transform; touch-action: none; -webkit-tap-highlight-color: transparent }

/* A brick is redrawn in another layer as it starts to move, which would end a touch that was on it. */
#door :global(*) { pointer-events: none }

.inner-faces { fill: #4d1f0f }
.can-grab { cursor: grab }
.can-choose { cursor: pointer }
.holding { cursor: grabbing }
.highlight { fill: rgb(255 240 215 / 0.14); stroke: var(--feel); stroke-width: 0.5; stroke-linejoin: round }
.heap-shadow { fill: none; stroke: rgb(14 6 5 / 0.7); stroke-width: 2.6; stroke-linejoin: round }

/* The frame may be cropped, so the focus ring goes around the part that shows. */
#door:focus { outline: none }
.stage:has(:focus-visible)::after { content: ""; position: absolute; inset: 0; border: 2px solid var(--primary); pointer-events: none }
