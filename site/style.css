@import "stet/look";

@palette { color: #f0a04b; gray: warm }

:root {
  --font-heading: "Iowan Old Style", "Palatino Linotype", Palatino, Georgia, serif;
  --night: #171214;
  --line: #372c2b;
  --cream: #f3e5cf;
  --gold: #ffd98a;
}

.feel-loose { --feel: #8fe3b0 }
.feel-snug { --feel: #ffd166 }
.feel-stubborn { --feel: #ffab66 }
.feel-pinned { --feel: #ff8a70 }

html, body { background: var(--night) }

main.dark {
  position: relative;
  display: grid;
  grid-template: "header stage" auto "panel stage" minmax(0, 1fr) "panel board" auto "panel controls" auto / 19.5rem minmax(0, 1fr);
  height: 100dvh;
  min-height: 22rem;
  background: var(--night);
  color: var(--cream);
}

main > header { grid-area: header; padding: 1.4rem 1.4rem 0 }
main > header p { margin: 0.5rem 0 0; color: var(--muted-foreground) }
h1 { margin: 0; font-size: 1.6rem; font-weight: 500; line-height: 1.1 }
.stage { grid-area: stage }

@media (height < 32rem) and (orientation: landscape) {
  main.dark { grid-template: "header stage board" auto "panel stage board" minmax(0, 1fr) "panel controls controls" auto / 19.5rem minmax(0, 1fr) auto }
}

@media (width < 52rem) and (orientation: portrait) {
  /* A scroll bar that came with long news would narrow the picture. */
  html { overflow-y: scroll }
  main.dark { grid-template: "header" "stage" "note" "board" "controls" "panel" / minmax(0, 1fr); height: auto }
  main > header { padding: 0.9rem 1rem }
  .stage { height: min(128vw, 72svh) }
}
