aside { grid-area: panel; display: flex; flex-direction: column; gap: 0.9rem; padding: 1rem 1.4rem 0; overflow-y: auto }
section, .tally { padding-top: 0.8rem; border-top: 1px solid var(--line) }
h2 { display: flex; justify-content: space-between; align-items: baseline; margin: 0 0 0.5rem; font-size: 1.1rem; font-weight: 500 }
p { margin: 0.4rem 0 0; color: var(--muted-foreground) }
ul { margin: 0; padding: 0; list-style: none }

.tally, .pot-tally { display: grid; grid-template-columns: repeat(3, 1fr); margin: 0 }
dl div { display: flex; flex-direction: column-reverse }
dt { color: var(--muted-foreground); font-size: 0.8rem }
dd { margin: 0; font: 1.9rem / 1.1 var(--font-heading); font-variant-numeric: lining-nums tabular-nums }

.results { display: block; margin: 0 }
.results div { flex-direction: row; justify-content: space-between; align-items: baseline }
.results dd { font-size: 1.1rem; line-height: 1.3 }
.beaten { color: var(--gold) }

.legend { display: flex; justify-content: space-between }
.legend li { display: flex; align-items: center; gap: 0.2rem }

.pot-count { color: var(--primary-text) }
.pots { display: grid; grid-template-columns: repeat(4, minmax(0, 1fr)); gap: 0.15rem; margin-bottom: 0.4rem }
.pots button { position: relative; display: flex; flex-direction: column; width: 100%; height: 100%; min-height: 4.7rem; padding: 0.15rem 0 0; border-radius: 0.4rem; font-size: 0.7rem; line-height: 1.15; text-align: center }
.pots button:hover, .pots .looked-at { background: rgb(255 240 215 / 0.08) }
.pots span { display: block; width: 100%; padding: 0.15rem 0.1rem 0 }
.likeness { display: block; width: 100%; height: 2.7rem; filter: brightness(0) invert(0.19); transition: filter 0.6s }
:is(.seen, .marked, .gone) .likeness { filter: brightness(1) invert(0) }
.gone .likeness { color: #5a4b48; fill: none }
.gone span { color: var(--muted-foreground) }
.pots .marked button { background: rgb(255 217 138 / 0.14); box-shadow: inset 0 0 0 1px var(--gold); color: var(--gold) }
.pots i { position: absolute; top: 0.2rem; right: 0.2rem; font-size: 0.7rem }

footer { display: flex; align-items: center; gap: 0.3rem; margin-top: auto; padding-block: 0.4rem 0.7rem; background: var(--night) }
@media (height >= 32rem) and (orientation: landscape) { footer { position: sticky; bottom: 0 } }
.door { flex: 1; margin: 0; font: 1.1rem var(--font-heading); color: var(--cream) }
