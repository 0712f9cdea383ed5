section {
  position: absolute;
  inset: max(15%, 4.2rem) 0 auto;
  display: grid;
  gap: 1.6vmin;
  justify-items: center;
  pointer-events: none;

  /* The delay keeps a last click for a dive from landing on Play again. */
  animation: appear 0.6s 1s both;
}

svg { width: 62vmin; height: auto }
p { margin: 0; color: #fff3e0; font: clamp(0.95rem, 3vmin, 1.6rem) var(--font-heading) }
button { pointer-events: auto }

.bob { animation: bob 0.7s ease-in-out infinite alternate }

@keyframes appear {
  from { visibility: hidden; opacity: 0 }
}

@keyframes bob {
  to { translate: 0 -10px }
}

@media (prefers-reduced-motion: reduce) {
  .bob { animation: none }
}
