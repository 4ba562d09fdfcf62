.stage { position: relative; overflow: clip; container-type: size; user-select: none; -webkit-user-select: none }

/* A narrow window crops the stacks at the sides, so that the door stays large. */
.frame { position: absolute; left: 50%; bottom: 0; translate: -50% 0; width: min(150cqh, 100cqw); aspect-ratio: 3 / 2 }
@container (aspect-ratio < 1.1) { .frame { width: min(150cqh, 194cqw) } }

svg { position: absolute; inset: 0; width: 100%; height: 100%; max-width: none; overflow: visible }
#door { will-change: transform }
.inner-faces { fill: #4d1f0f }
