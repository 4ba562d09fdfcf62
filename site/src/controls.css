.controls { grid-area: controls; container-type: inline-size; display: flex; flex-wrap: wrap; align-items: center; gap: 0.4rem 0.6rem; padding: 0.1rem 1rem 0.7rem }
.replay { min-width: 6rem }
input[type="range"] { flex: 1 1 7rem; width: auto; min-width: 0 }

/* These lie over the picture, since making room for them would move the bricks under the hand. */
.notices { grid-area: stage; place-self: end center; display: grid; justify-items: center; margin-inline: 0.5rem; z-index: 1; pointer-events: none }
.unkept p { margin: 0; padding: 0.1rem 0.7rem; border-radius: 0.7rem; background: rgb(18 14 20 / 0.88); color: #ffd166; font-size: 0.8rem; text-align: center }

/* The news has a set height, or it would take room from the picture. It's set smaller to fit, and then scrolls. */
.news { --height: 2.25rem; flex: 0 0 100%; height: var(--height); overflow-y: auto; scrollbar-width: thin; align-content: safe center; margin: 0; font: italic 1.15rem / 1.25 var(--font-heading); text-align: center }
.long { font-size: 0.9rem }
.news.longest { font-size: 0.82rem }
@media (width < 72rem) { .news.longest { font-size: 0.75rem; line-height: 1 } }
@media (width < 36rem) { .news { --height: 2.9rem } }

@media (height < 32rem) and (orientation: landscape) {
  .news { font-size: 0.9rem }
}

@media (width >= 52rem) or (orientation: landscape) {
  @container (width < 44rem) { .news { font-size: 0.9rem } }
  @container (width < 30rem) { .news.long { font-size: 0.75rem; line-height: 1 } }
}

/* Here it can grow, since that only moves what's under the picture. */
@media (width < 52rem) and (orientation: portrait) {
  .news { height: auto; min-height: var(--height) }
  .news.longest { line-height: 1.15 }
}
