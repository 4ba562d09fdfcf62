.ending {
  grid-area: stage;
  place-self: center;
  position: relative;
  z-index: 3;
  display: flex;
  flex-direction: column;
  width: min(38rem, 100% - 1rem);
  max-height: calc(100% - 0.6rem);
  padding: 0.9rem 0.8rem;
  border: 1px solid color-mix(in srgb, var(--gold) 45%, transparent);
  border-radius: 0.9rem;
  background: radial-gradient(closest-side, #5a3420, #241818);
  box-shadow: 0 1rem 3rem rgb(0 0 0 / 0.6);
  text-align: center;
}

.shield { position: fixed; z-index: 4; touch-action: none; user-select: none; -webkit-user-select: none; -webkit-tap-highlight-color: transparent }

.close { position: absolute; top: 0.3rem; right: 0.3rem }
h2 { margin: 0; font-size: 1.5rem; font-weight: 500 }
p { margin: 0; color: var(--muted-foreground) }
.result { color: var(--cream); font: 1.15rem / 1.4 var(--font-heading) }
.beaten { color: var(--gold) }

ul { display: flex; flex-wrap: wrap; justify-content: center; min-height: 0; margin: 0.6rem 0; padding: 0; list-style: none; overflow-y: auto }
li { width: calc(100% / 6); padding-bottom: 0.3rem; font-size: 0.72rem; line-height: 1.15 }
li svg { display: block; box-sizing: content-box; width: 100%; height: 5rem; margin-bottom: 0.2rem; border-bottom: 0.3rem solid #6f5336; filter: drop-shadow(0 0 1px rgb(255 225 180 / 0.5)) }
footer { display: flex; justify-content: center; gap: 0.6rem }

@media (width < 36rem) {
  li { width: 25% }
  li svg { height: 3.4rem }
}

@media (height < 32rem) and (orientation: landscape) {
  .ending { grid-area: 1 / 2 / -1 / -1; padding-block: 0.4rem }
  li svg { height: 2.6rem }
}

@media (prefers-reduced-motion: no-preference) {
  .ending, li { animation: rise 0.5s calc(var(--turn, 0) * 60ms) ease-out backwards }
}

@keyframes rise { from { opacity: 0; translate: 0 0.6rem } }
