.controls { grid-area: controls; display: flex; flex-wrap: wrap; align-items: center; gap: 0.4rem 0.6rem; padding: 0.1rem 1rem 0.7rem }
.replay { min-width: 6rem }
input[type="range"] { flex: 1 1 7rem; width: auto; min-width: 0 }
.news { flex: 0 0 100%; min-height: 2.25rem; align-content: center; margin: 0; font: italic 1.15rem / 1.25 var(--font-heading); text-align: center }
.long { font-size: 0.9rem }

/* These lie over the picture, since making room for them would move the bricks under the hand. */
.notices { grid-area: stage; place-self: end center; display: grid; justify-items: center; margin-inline: 0.5rem; z-index: 1; pointer-events: none }
.unkept p { margin: 0; padding: 0.1rem 0.7rem; border-radius: 0.7rem; background: rgb(18 14 20 / 0.88); color: #ffd166; font-size: 0.8rem; text-align: center }

@media (height < 32rem) and (orientation: landscape) {
  .news { font-size: 0.9rem }
}

/* A list of pots keeps to the same height, or the picture would shrink as they came out. */
.news.longest { max-height: 2.25rem; overflow-y: auto; scrollbar-width: thin; align-content: safe center; font-size: 0.82rem }
@media (width < 72rem) { .news.longest { font-size: 0.75rem; line-height: 1 } }

/* Here it only moves what's under the picture. */
@media (width < 52rem) and (orientation: portrait) {
  .news.longest { max-height: none; line-height: 1.15 }
}

@media (width < 36rem) {
  .news { min-height: 2.9rem }
}
