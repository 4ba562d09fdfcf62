.controls { grid-area: controls; display: flex; flex-wrap: wrap; align-items: center; gap: 0.4rem 0.6rem; padding: 0.5rem 1rem 0.7rem }
.replay { min-width: 6rem }
input[type="range"] { flex: 1 1 7rem; width: auto; min-width: 0 }
.news { flex: 0 0 100%; margin: 0; font: italic 1.15rem / 1.25 var(--font-heading); text-align: center }

@media (width < 36rem) {
  .news { min-height: 2lh; align-content: center }
}
