/* Every rule that depends on the window's size. The other sheets style a roomy window, with the
   panel beside the stage. A window gets each layout that it matches, and the later ones win.

   Upright   The panel goes under the stage.
   Snug      The meters close up.
   Phone     The panel narrows, and its header goes last.
   Cramped   The words and the buttons shrink. A window is cramped if it's either low or tiny.
   Low       The meters close up further.
   Tiny      The meters are narrow enough for half of the window.

   What has to change together:
   - --controls-height runs from the top of the panel to just under the dive button, in an upright
     window. CSS can't work it out, so measure it again in each layout that sets it whenever the
     meters, the dive button, or the panel's gap or padding changes height.
   - aim.stet has a copy of Phone's query, since the tags are placed by code.
   - layout.tests tries both sides of each limit here. It also fails if --controls-height is too
     small, or if aim.stet's copy differs.

   The sheets in src/ come after this one, so a rule for one of their parts has to outrank them.
   That's why it begins with the part's id, or with what the part is in. */

:root { --panel-width: 21.5rem; --controls-height: 24.5rem }

/* Upright. At 400 high, even Tiny's controls leave the stage only half of the height, so a shorter
   window keeps the panel at the side. */
@media (max-aspect-ratio: 1) and (min-height: 400px) {
  main { grid-template: auto minmax(0, 1fr) / minmax(0, 1fr) }
  .theater { grid-template-columns: min(100%, 64dvh); padding-top: 2rem }
  aside { border: 0 }

  /* With a dive button, the stage only gets the height that the controls leave it. */
  @media (any-pointer: coarse) {
    .theater {
      grid-template-columns:
        min(100%, 64dvh, (100dvh - 2rem - var(--controls-height)) * var(--stage-shape));
    }
  }
}

/* Snug: a phone, or a window that's too short for the roomy panel, as on a small laptop. */
@media (max-width: 600px), (max-height: 700px) {
  :root { --controls-height: 20.75rem }
  #meters { gap: 0.45rem }
  #meters h2 { font-size: 1rem }
  #meters .meter { grid-template-columns: 2rem auto 1fr auto; row-gap: 0.15rem }
}

/* Phone: upright ones are under 600 wide, and sideways ones under 500 high. The meters and the dive
   button have to fit without scrolling. */
@media (max-width: 600px), (max-height: 500px) {
  :root { --panel-width: 19rem; --controls-height: 17.5rem }
  aside { gap: 0.7rem; padding: 0.6rem 1rem }
  aside > header { order: 1 }
  .call-to-play { padding: 0.45rem 1.8rem; font-size: 1.1rem }
}

/* Cramped: Low's query, or Tiny's. */
@media (max-height: 279px), (max-width: 552px) and (max-height: 519px) {
  aside { gap: 0.4rem; padding: 0.3rem 0.4rem }

  aside #dive-row { gap: 0.3rem }
  aside #dive { height: 2.9rem; padding: 0; font-size: 0.95rem; line-height: 1.1; white-space: normal }
  aside #take-back { padding-block: 0; padding-inline: 0.3rem; font-size: 0.7rem }

  .theater #advice { padding: 0.3rem 0.3rem 1rem }
  #advice h2 { font-size: 1rem; line-height: 1.15 }
  #advice p { font-size: 0.75rem; line-height: 1.2 }

  /* The finale begins under that banner, and its buttons stay in one row, clear of Resume. */
  #finale { top: 4rem; gap: 0.2rem; padding-inline: 0.2rem }
  #finale p { font-size: 0.8rem; line-height: 1.15; text-align: center; text-wrap: balance }
  #finale .choices { flex-wrap: nowrap }
  #finale .choices button {
    flex: 0 1 auto;
    min-height: 2.75rem;
    padding: 0 1.6vw;
    font-size: 0.85rem;
    line-height: 1.1;
    white-space: normal;
  }
}

/* Low: too short for Phone's controls, whose 17.5rem is 280 pixels. */
@media (max-height: 279px) {
  #meters { gap: 0.3rem; line-height: 1.2 }
}

/* Tiny: small both ways. Phone's panel would leave the stage under 250 pixels wide, whether it
   went beside it or under it. The limits spare a phone of 375 by 553, either way up, which is what
   a small one has between the browser's bars. */
@media (max-width: 552px) and (max-height: 519px) {
  :root { --panel-width: 50%; --controls-height: 10.75rem }
  h1 { font-size: 1rem }
  .toolbar { grid-template-columns: repeat(auto-fit, minmax(7rem, 1fr)) }

  #meters { gap: 0.3rem 0.8rem; font-size: 0.8rem; line-height: 1.1 }
  #meters h2 { font-size: 0.8rem }
  #meters .meter {
    grid-template: "diagram title level" "diagram need need" 0.8rem "track track track" / 1.4rem 1fr auto;
    gap: 0.1rem 0.3rem;
  }
  #meters .need { font-size: 0.7rem }
  #meters .track { height: 0.4rem }
  #meters .band { inset-block: -2px }

  #prizes > p { flex-wrap: wrap; column-gap: 0.5rem; font-size: 0.8rem }
  #prizes .shelf { grid-template-columns: repeat(auto-fit, minmax(2.1rem, 1fr)) }

  /* If it's Upright too, the meters go in pairs under the stage. */
  @media (max-aspect-ratio: 1) and (min-height: 400px) {
    #meters { grid-template-columns: 1fr 1fr }
    #meters .heading { grid-column: 1 / -1 }
  }
}
