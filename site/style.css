@import "stet/look";

@palette { color: #e9bd62; gray: warm }

:root {
  --night: #130a14;
  --gold: #e9bd62;
  --ivory: #fbf1da;
  --dim: #bfaab0;
  --rule: #3b2636;
  --font-heading: "Iowan Old Style", "Palatino Linotype", Palatino, Georgia, "Liberation Serif", serif;
  background: var(--night);
}

body { background: var(--night) }

.theatre {
  display: grid;
  grid-template:
    "marquee marquee marquee" auto
    "props   stage   wings" minmax(0, 1fr) / 20rem minmax(0, 1fr) clamp(18rem, 25vw, 26rem);
  height: 100dvh;
  color: var(--ivory);
  background: var(--night);
}

.marquee {
  grid-area: marquee;
  display: flex;
  flex-wrap: wrap;
  gap: 0.3rem 1rem;
  align-items: center;
  justify-content: space-between;
  padding: 0.5rem 1.1rem;
  border-bottom: 1px solid var(--rule);
}

.extras { display: flex }

h1 { margin: 0 auto 0 0; font-size: 1.6rem; font-weight: 600; color: var(--gold); white-space: nowrap }
h1 small { font-size: 0.75em; font-style: italic; font-weight: 400; color: var(--ivory) }

.stage { --button-height: 2.5rem; grid-area: stage; position: relative; min-width: 0 }
.stage canvas { position: absolute; inset: 0; width: 100%; height: 100% }

canvas.can-grab { cursor: grab }
canvas.dragging { cursor: grabbing }

.props { grid-area: props }
.wings { grid-area: wings }

.props, .wings {
  display: flex;
  flex-direction: column;
  gap: 1rem;
  padding: 1rem 1.1rem;
  overflow-y: auto;
}

h2, legend { margin: 0 0 0.4rem; padding: 0; font: 600 1.1rem var(--font-heading); color: var(--gold) }

.help { background: #1d101d; color: var(--ivory) }
.help p { margin: 0 0 0.8rem; line-height: 1.45; color: inherit }
.help b { color: var(--gold) }

/* The button takes the focus, and would otherwise scroll a short screen past the start of the help. */
.help .way-out { position: sticky; bottom: 0; background: #1d101d; box-shadow: 0 0.6rem 0 1rem #1d101d }

figure { margin: 0 }
#overhead { display: block; width: 100%; aspect-ratio: 1 }

/* The layouts. A screen gets the last of these four that fits it, and 1rem is usually 16 pixels.

   Desktop    Any screen. The controls, the stage and the measurements stand side by side.
   Tablet     At most 64rem wide, or a touch screen that's at most 30rem high. The stage goes across
              the top, and the page scrolls.
   Upright    At most 40rem wide, and less than half as wide again as it's high. The buttons go
              under the picture, and a verdict takes the score's place.
   Sideways   A tablet's screen that's at most 30rem high, and at least half as wide again. The
              stage fills the first screen, and a hint or a verdict stands beside the ring.

   The two phone layouts each build on the tablet's, and no screen fits both. Their rules for the
   footlights begin with .stage, so that they outrank footlights.css. Whatever the layout, bill.css
   and controls.css fit the bill and the sliders to the room that they have. */

/* Tablet */
@media (max-width: 64rem), (max-height: 30rem) and (pointer: coarse) {
  .theatre {
    --stage-height: clamp(20rem, min(115vw, 100svh - 6rem), 40rem);
    grid-template:
      "marquee marquee" auto
      "stage   stage" var(--stage-height)
      "props   wings" auto / minmax(0, 1fr) minmax(0, 1fr);
    height: auto;
  }

  .marquee nav { order: 1; flex: 1 1 100% }
}

/* Every upright phone, and a small sideways one, has room for just one column. */
@media (max-width: 40rem) {
  .theatre {
    grid-template:
      "marquee" auto
      "stage" var(--stage-height)
      "props" auto
      "wings" auto / minmax(0, 1fr);
  }

  h1 { font-size: min(1.4rem, 5.4vw) }
  .marquee { column-gap: 0 }
  .stage .review { background: #160916 }
  .stage .review button { margin-top: 0.4rem }
}

/* Upright */
@media (max-width: 40rem) and (aspect-ratio < 3 / 2) {
  .theatre { --stage-height: clamp(18rem, min(112vw, 56svh), 36rem) }
  .stage canvas { height: calc(100% - var(--button-height) - 0.5rem) }

  /* In the score's place, the verdict doesn't hide the sleepers. */
  .stage .review { position: absolute; inset: -0.4rem -0.4rem auto; max-width: none; padding: 0.4rem 0.8rem 0.6rem }
  .stage .review h2 { margin: 0; font-size: 1.3rem }

  /* A third line of score would show under the verdict, and push the hint onto the ring. */
  .stage .lines { position: absolute; top: 0; right: 0 }

  /* Where there's room, the stage stays in sight for as long as the sliders are. */
  @media (min-height: 38rem) {
    .stage {
      position: sticky;
      top: 0;
      z-index: 1;
      grid-row: stage / props;
      height: var(--stage-height);
      background: var(--night);
    }

    .props * { scroll-margin-top: var(--stage-height) }
  }
}

/* Sideways */
@media (max-height: 30rem) and (min-aspect-ratio: 3 / 2) and ((max-width: 64rem) or (pointer: coarse)) {
  .theatre { --marquee-height: 5.75rem; --stage-height: calc(100svh - var(--marquee-height)) }

  /* Its buttons are taller on a touch screen, which mustn't push the stage down. */
  .marquee { height: var(--marquee-height); padding-block: 0; align-content: center }

  /* The ring is 3/4 of the stage's height across. A hint or a verdict has the room beside it and
     above fast forward, so it can't move or cover a button. */
  .stage .message {
    position: absolute;
    inset: 0 0 calc(var(--button-height) + 0.3rem) auto;
    width: calc(50% - 0.39 * var(--stage-height));
  }

  .stage .buttons { grid-row: 3 }
  .stage .hint { max-width: 12rem; margin-left: auto; text-align: right }
  .stage .review { max-width: none; max-height: 100%; overflow-y: auto; padding: 0.4rem 0.5rem 0.6rem }
  .stage .review h2 { margin: 0; font-size: 1.3rem }
  .stage .review p { font-size: 0.85rem; line-height: 1.3 }
  .stage .review button { min-width: 0 }

  /* Where they fit, the acts go beside the title, which leaves more for the stage. */
  @media (min-width: 45rem) {
    .theatre { --marquee-height: 3.375rem }
    .marquee { flex-wrap: nowrap }
    .marquee nav { order: 0 }
    h1 { font-size: 1.2rem }
  }

  /* The shortest phones need smaller words and margins. */
  @media (height < 20rem) {
    .stage .overlay { inset: 0.4rem }
    .stage .review { padding: 0.2rem 0.5rem 0.4rem }
    .stage .review h2 { font-size: 1.1rem }
    .stage .review p { font-size: 0.8rem; line-height: 1.25 }
  }
}
