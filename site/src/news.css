.news { flex: 0 0 100%; overflow-y: auto; scrollbar-width: thin; align-content: safe center; margin: 0; font: italic var(--type) var(--font-heading); text-align: center }

@media (width >= 36rem) { .news { --height: 2.25rem } }
@media (width < 36rem) { .news { --height: 2.9rem } }

/* Each length of news has its usual type, and in each layout below at most one smaller. */
.news-short { --type: 1.15rem / 1.25 }
.news-long { --type: 0.9rem / 1.25 }
.news-longest { --type: 0.82rem / 1.25 }

/* Beside the panel it has a set height, or it would take room from the picture. It's set smaller to fit, and then scrolls. */
@media (width >= 52rem) or (orientation: landscape) {
  .news { height: var(--height) }
  @media (height < 32rem) { .news-short { --type: 0.9rem / 1.25 } }
  @container (width < 44rem) { .news-short { --type: 0.9rem / 1.25 } }
  @container (width < 30rem) { .news-long { --type: 0.75rem / 1 } }
  @media (width < 72rem) { .news-longest { --type: 0.75rem / 1 } }
}

/* On an upright phone it can grow, since that only moves what's under the picture. */
@media (width < 52rem) and (orientation: portrait) {
  .news { min-height: var(--height) }
  .news-longest { --type: 0.75rem / 1.15 }
}
