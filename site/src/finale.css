section {
  position: absolute;

  /* It ends above Resume. Over a small stage, the row of prizes shrinks to make room. */
  inset: max(15%, 4.2rem) 0 calc(29% + 1.8rem);
  display: grid;
  grid-template: minmax(0, max-content) auto auto / minmax(0, 1fr);
  align-content: start;
  gap: 1.6vmin;
  justify-items: center;
  pointer-events: none;

  /* The delay keeps a last click for a dive from landing on Play again. */
  animation: appear 0.6s 1s both;
}

svg { width: min(62vmin, 100%); height: auto; max-height: 100% }
p { margin: 0; color: #fff3e0; font: clamp(0.95rem, 3vmin, 1.6rem) var(--font-heading) }
.choices { display: flex; flex-wrap: wrap; justify-content: center; gap: 2vmin }
.choices button { padding-inline: 4vmin; pointer-events: auto }

.bob { animation: bob 0.7s ease-in-out infinite alternate }

/* Over the smallest stages, the buttons stay in one row, and it begins under a smaller banner. */
@media (max-width: 552px) and (max-height: 519px), (max-height: 279px) {
  section { top: 4rem; gap: 0.2rem; padding-inline: 0.2rem }
  p { font-size: 0.8rem; line-height: 1.15; text-align: center; text-wrap: balance }
  .choices { flex-wrap: nowrap }
  .choices button {
    flex: 0 1 auto;
    min-height: 2.75rem;
    padding: 0 1.6vw;
    font-size: 0.85rem;
    line-height: 1.1;
    white-space: normal;
  }
}

@keyframes appear {
  from { visibility: hidden; opacity: 0 }
}

@keyframes bob {
  to { translate: 0 -10px }
}

@media (prefers-reduced-motion: reduce) {
  .bob { animation: none }
}
