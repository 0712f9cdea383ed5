/* layouts.css changes these for smaller windows. */

section {
  position: absolute;

  /* It ends above Resume, which is on the gong's center. Over a small stage, the row of prizes
     shrinks to make room. */
  inset: max(15%, 4.2rem) 0 calc(100% - var(--gong-center) + 1.8rem);
  display: grid;
  grid-template: minmax(0, max-content) auto auto / minmax(0, 1fr);
  align-content: start;
  gap: 1.6vmin;
  justify-items: center;
  pointer-events: none;

  /* The delay keeps a last click for a dive from landing on Play again. */
  animation: appear 0.6s 1s both;
}

svg { width: min(62vmin, 100%); height: auto; max-height: 100% }
p { margin: 0; color: #fff3e0; font: clamp(0.95rem, 3vmin, 1.6rem) var(--font-heading) }
.choices { display: flex; flex-wrap: wrap; justify-content: center; gap: 2vmin }
.choices button { padding-inline: 4vmin; pointer-events: auto }

.bob { animation: bob 0.7s ease-in-out infinite alternate }

@keyframes appear {
  from { visibility: hidden; opacity: 0 }
}

@keyframes bob {
  to { translate: 0 -10px }
}

@media (prefers-reduced-motion: reduce) {
  .bob { animation: none }
}
