/* layouts.css changes these for smaller windows. */

p { display: flex; justify-content: space-between; margin: 0 0 0.5rem }
#next { color: var(--gold) }

.shelf { display: grid; grid-template-columns: repeat(7, minmax(0, 1fr)); gap: 0.25rem }

button { display: grid; place-content: center stretch; gap: 0.15rem; min-height: 0; padding: 0.2rem; border: 1.5px dashed #ffffff28; border-radius: 0.6rem }
button:hover, button[aria-pressed="true"] { border: 1.5px solid var(--gold) }
button:disabled { border: 1.5px solid transparent; background: #ffd58338; opacity: 1 }

.trinket { display: block; width: 100%; height: auto; max-height: 2.5rem; filter: grayscale(1); opacity: 0.45 }
[aria-pressed="true"] .trinket { opacity: 0.9 }
:disabled .trinket { filter: none; opacity: 1 }

.bars, .free { width: 100%; height: 1.5rem }
.bars { border-bottom: 1px solid #ffffff50 }
.leeway { opacity: 0.3 }
.free { color: var(--gold); font-size: 0.7rem; font-weight: 700; line-height: 1.5rem; text-align: center }

@media (forced-colors: active) {
  .least { stroke: currentColor; vector-effect: non-scaling-stroke }
}
