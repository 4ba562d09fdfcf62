/* It lies over the title, where it hides nothing that's needed and takes no room from the picture. */
.note { grid-area: header; display: flex; align-items: center; pointer-events: none }
.note:has(p) { z-index: 1; margin: 0.5rem 0.5rem 0; border-radius: 0.7rem; background: #2b2122 }
p { margin: 0; padding: 0.3rem 0 0.3rem 0.8rem; font-size: 0.85rem; line-height: 1.25 }
b { color: var(--gold) }
button { flex: none; margin-left: auto; pointer-events: auto }

/* Here the title may be scrolled away, and a row under the picture moves only what's below it. */
@media (width < 52rem) and (orientation: portrait) {
  .note { grid-area: note }
  .note:has(p) { min-height: 3.8rem; margin-block: 0 0.3rem }
}
