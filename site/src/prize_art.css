.prize { opacity: 0.8; transition: opacity 0.4s }
.prize.goal, .prize:has(.piece) { opacity: 1 }

.thread { stroke: #e8c48a38; stroke-width: 1.2 }
.glass { fill: #bfe8ff18; stroke: #d9f4ff70; stroke-width: 1.5 }
.goal .glass { fill: #ffe9b826; stroke: var(--gold); stroke-width: 3 }
.gleam { fill: none; stroke: #fffb; stroke-width: 3; stroke-linecap: round }

.prize-ring { fill: #fff3d630; stroke: #fff3d6; stroke-width: 3 }
.prize-ring line { stroke-width: 8; opacity: 0.2 }

.ringing { animation: shiver 0.07s infinite alternate }
.aura { fill: #ffd58338; animation: breathe 0.8s ease-in-out infinite alternate }
.taken { animation: swell 0.9s ease-out both }
.piece { animation: scatter 1.1s ease-out both }

@keyframes shiver {
  from { translate: -3px 0 }
  to { translate: 3px 0; scale: 1.08 }
}

@keyframes breathe {
  to { scale: 1.25 }
}

@keyframes swell {
  to { scale: 3.5; opacity: 0 }
}

@keyframes scatter {
  from { translate: 0 -30px }
  to { translate: 0 -150px; rotate: 300deg; opacity: 0 }
}

@media (prefers-reduced-motion: reduce) {
  .ringing, .aura { animation: none }
}

/* A contrast theme takes away the dark curtain, so the glass and the prizes are outlined. An aura
   would look like a globe. */
@media (forced-colors: active) {
  .prize { opacity: 1; stroke: CanvasText; stroke-width: 1.5 }
  .glass, .goal .glass { stroke: CanvasText; stroke-width: 2; vector-effect: non-scaling-stroke }
  .goal .glass { stroke-width: 4 }
  .aura { display: none }
}
