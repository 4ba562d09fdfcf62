/* It's as high when it's empty, so that taking a pot doesn't move the bricks. */
.board {
  --pot-height: 2.6rem;
  grid-area: board;
  display: grid;
  grid-template-columns: minmax(0, 1fr);
  height: calc(var(--pot-height) + 2.5rem);
  margin-inline: 1rem;
  background: linear-gradient(#8a6844, #5d452f 0.12rem) 0 var(--pot-height) / 100% 0.35rem no-repeat;
}

p, ul { grid-area: 1 / 1; margin: 0 }
p { padding-top: calc(var(--pot-height) - 1.3rem); color: var(--muted-foreground); font-size: 0.8rem; text-align: center }
ul { display: flex; padding: 0; list-style: none; overflow: auto hidden; scrollbar-width: thin }
li { flex: 0 0 max(4.4rem, 100% / 12); padding-inline: 0.2rem; font-size: 0.68rem; line-height: 1.15; text-align: center }
li svg { display: block; width: 100%; height: var(--pot-height); margin-bottom: 0.5rem; filter: drop-shadow(0 0 1px rgb(255 225 180 / 0.5)) }

.behind, .in-front { visibility: hidden }
.in-front { position: absolute; left: calc(var(--frame-width) / -2); top: calc(-1 * var(--frame-height)); z-index: 2; width: var(--frame-width); height: var(--frame-height); transform-origin: 50% 100%; pointer-events: none }

/* A phone on its side has no height to spare, so there the pots stand beside the picture. */
@media (height < 32rem) and (orientation: landscape) {
  .board { grid-template-rows: minmax(0, 1fr); width: 4.6rem; height: auto; margin: 0.2rem; background: none }
  ul { flex-direction: column; overflow: hidden auto }
  li { flex-basis: auto }
  li svg { margin-bottom: 0.1rem; border-bottom: 0.2rem solid #5d452f }
}

@media (prefers-reduced-motion: no-preference) {
  .awaited svg { visibility: hidden }
  .behind { animation: lift 0.4s ease-in-out }
  .in-front { animation: bring 0.9s 0.4s ease-in-out forwards }
}

@keyframes lift {
  from { visibility: visible; translate: var(--from) }
  to { visibility: visible; translate: var(--to) }
}

@keyframes bring {
  from { visibility: visible; translate: var(--from); scale: var(--from-scale) }
  30% { translate: var(--from); scale: calc(1.3 * var(--from-scale)) }
  to { visibility: visible; translate: var(--to); scale: var(--to-scale) }
}
