@import "stet/look";

@palette { color: #f2b84b; gray: warm }

:root {
  --font-heading: "Iowan Old Style", "Palatino Linotype", Palatino, Georgia, serif;
  --gold: #ffd583;
  --panel-width: 21.5rem;

  /* From the top of the panel to just under the dive button. */
  --controls-height: 24.5rem;
}

body { background: #12070d }

main { display: grid; grid-template-columns: minmax(0, 1fr) var(--panel-width); height: 100dvh }

/* A spotlight on a velvet curtain. */
.theater {
  position: relative;
  display: grid;
  grid-template-columns: min(100%, 100dvh * 1000 / 860);
  place-content: end center;
  overflow: hidden;
  background:
    linear-gradient(transparent 48%, #0d0509 76%),
    radial-gradient(ellipse 62% 70% at 50% 42%, #12070d20, #12070df0),
    repeating-linear-gradient(90deg, #2c0a18, #52142a 34px, #3b0e1f 58px, #2c0a18 76px);
}

aside {
  display: flex;
  flex-direction: column;
  gap: 0.8rem;
  padding: 1rem 1.4rem;
  overflow-y: auto;
  border-left: 1px solid #ffd58322;
  background: #190d13;
}

header { display: flex; align-items: baseline; justify-content: space-between }
h1, h2 { margin: 0; color: var(--gold); font-family: var(--font-heading) }
h1 { font-size: 1.75rem }

.toolbar { display: grid; grid-template-columns: 1fr 1fr; gap: 0.4rem }

/* At the foot of a phone, a toast would cover the dive button. */
.toasts { --toasts-inset: 1rem 1rem auto auto }

.call-to-play {
  height: auto;
  padding: 0.7rem 2.6rem;
  border: 2px solid var(--gold);
  border-radius: 2rem;
  background: #8f1733;
  box-shadow: 0 6px 24px #000a;
  color: #fff3e0;
  font: 700 1.4rem var(--font-heading);
}

.call-to-play:hover { background: #b01f41 }

/* An upright screen has the panel under the stage, if it's tall enough for both. */
@media (max-aspect-ratio: 1) and (min-height: 400px) {
  main { grid-template: auto minmax(0, 1fr) / minmax(0, 1fr) }
  .theater { grid-template-columns: min(100%, 64dvh); padding-top: 2rem }
  aside { border: 0 }
}

/* With a dive button, the stage only gets the height that the controls leave it. */
@media (max-aspect-ratio: 1) and (min-height: 400px) and (any-pointer: coarse) {
  .theater {
    grid-template-columns: min(100%, 64dvh, (100dvh - 2rem - var(--controls-height)) * 1000 / 860);
  }
}

/* The meters are closer together on a short screen. */
@media (max-height: 700px) {
  :root { --controls-height: 20.75rem }
}

/* On a phone, the meters and the dive button have to fit without scrolling. */
@media (max-width: 600px), (max-height: 500px) {
  :root { --panel-width: 19rem; --controls-height: 17.5rem }
  aside { gap: 0.7rem; padding: 0.6rem 1rem }
  aside > header { order: 1 }
  .call-to-play { padding: 0.45rem 1.8rem; font-size: 1.1rem }
}

/* In a window that's small both ways, a panel beside the stage leaves it half of the width. */
@media (max-width: 552px) and (max-height: 519px) {
  :root { --panel-width: 50%; --controls-height: 10.75rem }
  h1 { font-size: 1rem }
  .toolbar { grid-template-columns: repeat(auto-fit, minmax(7rem, 1fr)) }
}

/* There, and on the shortest sideways phones, the controls need all of the panel. */
@media (max-width: 552px) and (max-height: 519px), (max-height: 279px) {
  aside { gap: 0.4rem; padding: 0.3rem 0.4rem }
}
