.gauge {
  grid-area: stage;
  place-self: start center;
  z-index: 1;
  min-width: 17.5rem;
  margin-top: 0.4rem;
  padding: 0.3rem 0.9rem;
  border: 1px solid color-mix(in srgb, var(--feel) 55%, transparent);
  border-radius: 0.7rem;
  background: rgb(18 14 20 / 0.88);
  pointer-events: none;
}

p { display: flex; justify-content: space-between; gap: 1rem; margin: 0 }
strong { color: var(--feel) }
.figures { color: var(--muted-foreground); font-variant-numeric: tabular-nums }

@media (height < 32rem) and (orientation: landscape) {
  .gauge { min-width: 14rem; margin-top: 0; padding-block: 0; font-size: 0.75rem; line-height: 1.3 }
}
