.controls { grid-area: controls; container-type: inline-size; display: flex; flex-wrap: wrap; align-items: center; gap: 0.4rem 0.6rem; padding: 0.1rem 1rem 0.7rem }
.replay { min-width: 6rem }
input[type="range"] { flex: 1 1 7rem; width: auto; min-width: 0 }

/* These lie over the picture, since making room for them would move the bricks under the hand. */
.notices { grid-area: stage; place-self: end center; display: grid; justify-items: center; margin-inline: 0.5rem; z-index: 1; pointer-events: none }
.unkept p { margin: 0; padding: 0.1rem 0.7rem; border-radius: 0.7rem; background: rgb(18 14 20 / 0.88); color: #ffd166; font-size: 0.8rem; text-align: center }
