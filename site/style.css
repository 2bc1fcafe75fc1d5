@import "stet/look";

@palette { color: #e9bd62; gray: warm }

:root {
  --night: #130a14;
  --gold: #e9bd62;
  --ivory: #fbf1da;
  --dim: #bfaab0;
  --rule: #3b2636;
  --font-heading: "Iowan Old Style", "Palatino Linotype", Palatino, Georgia, "Liberation Serif", serif;
  background: var(--night);
}

body { background: var(--night) }

.theatre {
  display: grid;
  grid-template:
    "marquee marquee marquee" auto
    "props   stage   wings" minmax(0, 1fr) / 20rem minmax(0, 1fr) clamp(18rem, 25vw, 26rem);
  height: 100dvh;
  color: var(--ivory);
  background: var(--night);
}

.marquee {
  grid-area: marquee;
  display: flex;
  flex-wrap: wrap;
  gap: 0.3rem 1rem;
  align-items: center;
  justify-content: space-between;
  padding: 0.5rem 1.1rem;
  border-bottom: 1px solid var(--rule);
}

.extras { display: flex }

h1 { margin: 0 auto 0 0; font-size: 1.6rem; font-weight: 600; color: var(--gold); white-space: nowrap }
h1 small { font-size: 0.75em; font-style: italic; font-weight: 400; color: var(--ivory) }

.stage { grid-area: stage; position: relative; min-width: 0 }
.stage canvas { position: absolute; inset: 0; width: 100%; height: 100% }

canvas.can-grab { cursor: grab }
canvas.dragging { cursor: grabbing }

.props { grid-area: props }
.wings { grid-area: wings }

.props, .wings {
  display: flex;
  flex-direction: column;
  gap: 1rem;
  padding: 1rem 1.1rem;
  overflow-y: auto;
}

h2, legend { margin: 0 0 0.4rem; padding: 0; font: 600 1.1rem var(--font-heading); color: var(--gold) }

.help { background: #1d101d; color: var(--ivory) }
.help p { margin: 0 0 0.8rem; line-height: 1.45; color: inherit }
.help b { color: var(--gold) }

/* The button takes the focus, and would otherwise scroll a short screen past the start of the help. */
.help .way-out { position: sticky; bottom: 0; background: #1d101d; box-shadow: 0 0.6rem 0 1rem #1d101d }

figure { margin: 0 }
#overhead { display: block; width: 100%; aspect-ratio: 1 }

/* On a tablet, or a phone that's as wide as a laptop, the stage goes across the top. */
@media (max-width: 64rem), (max-height: 30rem) and (pointer: coarse) {
  .theatre {
    --stage-height: clamp(20rem, min(115vw, 100svh - 6rem), 40rem);
    grid-template:
      "marquee marquee" auto
      "stage   stage" var(--stage-height)
      "props   wings" auto / minmax(0, 1fr) minmax(0, 1fr);
    height: auto;
  }

  .marquee nav { order: 1; flex: 1 1 100% }
}

@media (max-width: 40rem) {
  .theatre {
    --stage-height: clamp(18rem, min(112vw, 56svh), 36rem);
    grid-template:
      "marquee" auto
      "stage" var(--stage-height)
      "props" auto
      "wings" auto / minmax(0, 1fr);
  }

  h1 { font-size: min(1.4rem, 5.4vw) }
  .marquee { column-gap: 0 }
  .stage canvas { height: calc(100% - 3rem) }
}

/* On a phone, the stage stays in sight for as long as the sliders are. */
@media (max-width: 40rem) and (min-height: 38rem) {
  .stage {
    position: sticky;
    top: 0;
    z-index: 1;
    grid-row: stage / props;
    height: var(--stage-height);
    background: var(--night);
  }

  .props * { scroll-margin-top: var(--stage-height) }
}

/* On a phone that's on its side, the stage takes just the rest of the first screen. */
@media (max-height: 30rem) and (min-aspect-ratio: 3 / 2) and ((max-width: 64rem) or (pointer: coarse)) {
  .theatre { --marquee-height: 5.75rem; --stage-height: calc(100svh - var(--marquee-height)) }

  /* Its buttons are taller on a touch screen, which mustn't push the stage down. */
  .marquee { height: var(--marquee-height); padding-block: 0; align-content: center }
  .stage canvas { height: 100% }

  /* Where they fit, the acts go beside the title, which leaves more for the stage. */
  @media (min-width: 45rem) {
    .theatre { --marquee-height: 3.375rem }
    .marquee { flex-wrap: nowrap }
    .marquee nav { order: 0 }
    h1 { font-size: 1.2rem }
  }
}
