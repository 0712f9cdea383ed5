@import "stet/look";

@palette { color: #f2b84b; gray: warm }

:root {
  --font-heading: "Iowan Old Style", "Palatino Linotype", Palatino, Georgia, serif;
  --gold: #ffd583;
  --panel-width: 21.5rem;
}

body { background: #12070d }

main { display: grid; grid-template-columns: minmax(0, 1fr) var(--panel-width); height: 100dvh }

/* A spotlight on a velvet curtain. */
.theater {
  position: relative;
  display: grid;
  grid-template-columns: min(100%, 100dvh * 1000 / 860);
  place-content: end center;
  overflow: hidden;
  background:
    linear-gradient(transparent 48%, #0d0509 76%),
    radial-gradient(ellipse 62% 70% at 50% 42%, #12070d20, #12070df0),
    repeating-linear-gradient(90deg, #2c0a18, #52142a 34px, #3b0e1f 58px, #2c0a18 76px);
}

aside {
  display: flex;
  flex-direction: column;
  gap: 1.1rem;
  padding: 1.4rem;
  overflow-y: auto;
  border-left: 1px solid #ffd58322;
  background: #190d13;
}

h1, h2 { margin: 0; color: var(--gold) }
h1 { font-size: 1.75rem }
