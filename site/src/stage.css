.stage { position: relative; user-select: none; -webkit-user-select: none }
.stage :global(canvas) { position: absolute; left: 0; width: 100% }

svg { position: relative; display: block; width: 100%; overflow: visible; touch-action: none; cursor: crosshair }

/* Pieces come and go, and a press on one that has gone would never be let go. */
svg :global(*) { pointer-events: none }

/* The button is on the gong's center, which leaves the mouse just where the first dive should be. */
.stage > :global(button) { position: absolute; top: var(--gong-center); left: 50%; translate: -50% -50% }
