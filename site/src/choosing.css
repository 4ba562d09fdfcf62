.verdict { display: flex; align-items: center; max-width: 36rem; border-radius: 0.7rem; background: rgb(18 14 20 / 0.88) }
p { margin: 0; padding: 0.3rem 0 0.3rem 0.8rem; font-size: 0.85rem; line-height: 1.25 }
b { color: var(--gold) }
button { flex: none; pointer-events: auto }
