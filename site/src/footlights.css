/* The pointer goes through to the canvas, except at a button or the verdict. */
.overlay {
  position: absolute;
  inset: 0.8rem;
  display: grid;
  grid-template: auto 1fr auto / minmax(0, 1fr);
  gap: 0.6rem;
  pointer-events: none;
}

button { min-height: 2.5rem; background: #2a1626; color: var(--ivory); pointer-events: auto }
button[aria-pressed="true"] { background: var(--ivory); color: #231420 }
.cue { min-width: 9.5rem; border: 0; background: var(--gold); color: #231420; font-weight: 700 }
.cue:hover { background: #f6d68e }

p { margin: 0 }
.score { font: 1rem / 1.25 var(--font-heading); color: #e6cfd0 }
.score p { width: fit-content }
.score b { font-size: 1.4rem; font-variant-numeric: lining-nums tabular-nums; color: var(--ivory) }

.buttons { display: flex; gap: 0.4rem }
.buttons .cue { margin-right: auto }

.hint { max-width: min(12rem, 38%); font-size: 0.85rem; line-height: 1.35; color: #f0d9b0 }

.review {
  max-width: 24rem;
  margin: 0 auto;
  padding: 0.9rem 1.2rem 1rem;
  border: 3px double var(--gold);
  border-radius: 0.5rem;
  background: rgb(22 9 22 / 0.95);
  text-align: center;
  pointer-events: auto;
  animation: descend 0.6s ease-out;
}

.review h2 { font-size: 1.6rem }
.review p { font-size: 0.92rem; line-height: 1.4 }
.review button { margin-top: 0.7rem }

@keyframes descend { from { opacity: 0; translate: 0 -1.5rem } }
@media (prefers-reduced-motion: reduce) { .review { animation: none } }

/* On a phone the verdict takes the score's place, so that it doesn't hide the sleepers. */
@media (max-width: 40rem) {
  .review { position: absolute; inset: -0.4rem -0.4rem auto; max-width: none; padding: 0.4rem 0.8rem 0.6rem; background: #160916 }
  .review h2 { margin: 0; font-size: 1.3rem }
  .review button { margin-top: 0.4rem }
}

/* If it's upright, a third line of score would show under the verdict, and push the hint onto the ring. */
@media (max-width: 40rem) and ((height > 30rem) or (aspect-ratio < 3 / 2)) {
  .lines { position: absolute; top: 0; right: 0 }
}

/* On a phone that's on its side, a hint or a verdict stands beside the ring, which is 3/4 of the
   stage's height across. It has the room above fast forward, so it can't move or cover a button. */
@media (max-height: 30rem) and (min-aspect-ratio: 3 / 2) and ((max-width: 64rem) or (pointer: coarse)) {
  .message { position: absolute; inset: 0 0 2.8rem auto; width: calc(50% - 0.39 * var(--stage-height)) }
  .buttons { grid-row: 3 }
  .hint { max-width: 12rem; margin-left: auto; text-align: right }
  .review { position: static; max-width: none; max-height: 100%; overflow-y: auto; padding: 0.4rem 0.5rem 0.6rem }
  .review h2 { margin: 0; font-size: 1.3rem }
  .review p { font-size: 0.85rem; line-height: 1.3 }
  .review button { min-width: 0 }

  @media (height < 20rem) {
    .overlay { inset: 0.4rem }
    .review { padding: 0.2rem 0.5rem 0.4rem }
    .review h2 { font-size: 1.1rem }
    .review p { font-size: 0.8rem; line-height: 1.25 }
  }
}
