/* The frame of the page in a roomy window, and what several of its parts share. */

:root {
  --font-heading: "Iowan Old Style", "Palatino Linotype", Palatino, Georgia, serif;
  --gold: #ffd583;

  /* The picture's width over its height, and how far down it the gong's center is. Both follow
     camera.stet. */
  --stage-shape: 1000 / 860;
  --gong-center: 71%;
}

body { background: #12070d }

main { display: grid; grid-template-columns: minmax(0, 1fr) var(--panel-width); height: 100dvh }

/* A spotlight on a velvet curtain. */
.theater {
  position: relative;
  display: grid;
  grid-template-columns: min(100%, 100dvh * var(--stage-shape));
  place-content: end center;
  overflow: hidden;
  background:
    linear-gradient(transparent 48%, #0d0509 76%),
    radial-gradient(ellipse 62% 70% at 50% 42%, #12070d20, #12070df0),
    repeating-linear-gradient(90deg, #2c0a18, #52142a 34px, #3b0e1f 58px, #2c0a18 76px);
}

/* Its gap and padding count toward --controls-height in layouts.css. */
aside {
  display: flex;
  flex-direction: column;
  gap: 0.8rem;
  padding: 1rem 1.4rem;
  overflow-y: auto;
  border-left: 1px solid #ffd58322;
  background: #190d13;
}

header { display: flex; align-items: baseline; justify-content: space-between }
h1, h2 { margin: 0; color: var(--gold); font-family: var(--font-heading) }
h1 { font-size: 1.75rem }

.toolbar { display: grid; grid-template-columns: 1fr 1fr; gap: 0.4rem }

/* At the foot of a phone, a toast would cover the dive button. */
.toasts { --toasts-inset: 1rem 1rem auto auto }

.call-to-play {
  height: auto;
  padding: 0.7rem 2.6rem;
  border: 2px solid var(--gold);
  border-radius: 2rem;
  background: #8f1733;
  box-shadow: 0 6px 24px #000a;
  color: #fff3e0;
  font: 700 1.4rem var(--font-heading);
}

.call-to-play:hover { background: #b01f41 }
