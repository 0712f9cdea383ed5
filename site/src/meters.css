/* layouts.css changes these for smaller windows. Its --controls-height has to follow any change in
   the meters' height. */

section { display: grid; gap: 1rem }

.heading { display: flex; align-items: baseline; justify-content: space-between }
#show { color: var(--gold); line-height: 1 }
h2 { font-size: 1.25rem; font-style: italic; font-weight: 400 }

.meter {
  display: grid;
  grid-template: "diagram title need level" "diagram track track track" / 2.5rem auto 1fr auto;
  gap: 0.25rem 0.6rem;
  align-items: baseline;
}

svg { grid-area: diagram; align-self: center; width: 100%; fill: none; stroke: currentColor; stroke-width: 0.09 }
.disc { fill: currentColor; fill-opacity: 0.18; stroke: none }

.need { grid-area: need; color: #fff3e0; font-size: 0.8rem; white-space: nowrap }
.need.met { color: var(--muted-foreground) }
.level { grid-area: level; font-weight: 700; font-variant-numeric: tabular-nums }

.track { grid-area: track; position: relative; height: 0.6rem; border-radius: 3px; background: #ffffff14 }
.fill { height: 100%; border-radius: 3px; background: currentColor }
.band { position: absolute; inset-block: -3px; border: 1.5px solid #fff3e0b0; border-radius: 4px }

/* A contrast theme paints over every background that isn't one of its own colors. */
@media (forced-colors: active) {
  .track { border-bottom: 1px dotted }
  .fill { background: CanvasText }
}
