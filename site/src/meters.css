section { display: grid; gap: 1rem }

.heading { display: flex; align-items: baseline; justify-content: space-between }
#show { color: var(--gold); line-height: 1 }
h2 { font-size: 1.25rem; font-style: italic; font-weight: 400 }

.meter {
  display: grid;
  grid-template: "diagram title need level" "diagram track track track" / 2.5rem auto 1fr auto;
  gap: 0.25rem 0.6rem;
  align-items: baseline;
}

svg { grid-area: diagram; align-self: center; width: 100%; fill: none; stroke: currentColor; stroke-width: 0.09 }
.disc { fill: currentColor; fill-opacity: 0.18; stroke: none }

.need { grid-area: need; color: #fff3e0; font-size: 0.8rem; white-space: nowrap }
.need.met { color: var(--muted-foreground) }
.level { grid-area: level; font-weight: 700; font-variant-numeric: tabular-nums }

.track { grid-area: track; position: relative; height: 0.6rem; border-radius: 3px; background: #ffffff14 }
.fill { height: 100%; border-radius: 3px; background: currentColor }
.band { position: absolute; inset-block: -3px; border: 1.5px solid #fff3e0b0; border-radius: 4px }

@media (max-width: 600px), (max-height: 700px) {
  section { gap: 0.45rem }
  h2 { font-size: 1rem }
  .meter { grid-template-columns: 2rem auto 1fr auto; row-gap: 0.15rem }
}

@media (max-height: 279px) {
  section { gap: 0.3rem; line-height: 1.2 }
}

/* A small window's meters are narrow enough for half of it, so under the stage they go in pairs. */
@media (max-width: 552px) and (max-height: 519px) {
  section { gap: 0.3rem 0.8rem; font-size: 0.8rem; line-height: 1.1 }
  h2 { font-size: 0.8rem }
  .meter {
    grid-template: "diagram title level" "diagram need need" 0.8rem "track track track" / 1.4rem 1fr auto;
    gap: 0.1rem 0.3rem;
  }
  .need { font-size: 0.7rem }
  .track { height: 0.4rem }
  .band { inset-block: -2px }

  @media (max-aspect-ratio: 1) and (min-height: 400px) {
    section { grid-template-columns: 1fr 1fr }
    .heading { grid-column: 1 / -1 }
  }
}

/* A contrast theme paints over every background that isn't one of its own colors. */
@media (forced-colors: active) {
  .track { border-bottom: 1px dotted }
  .fill { background: CanvasText }
}
