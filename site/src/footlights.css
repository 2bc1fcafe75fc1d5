/* A phone's layout moves some of this about, as the end of style.css says. */

/* The pointer goes through to the canvas, except at a button or the verdict. */
.overlay {
  position: absolute;
  inset: 0.8rem;
  display: grid;
  grid-template: auto 1fr auto / minmax(0, 1fr);
  gap: 0.6rem;
  pointer-events: none;
}

button { min-height: var(--button-height); background: #2a1626; color: var(--ivory); pointer-events: auto }
button[aria-pressed="true"] { background: var(--ivory); color: #231420 }
.cue { min-width: 9.5rem; border: 0; background: var(--gold); color: #231420; font-weight: 700 }
.cue:hover { background: #f6d68e }

p { margin: 0 }
.score { font: 1rem / 1.25 var(--font-heading); color: #e6cfd0 }
.score p { width: fit-content }
.score b { font-size: 1.4rem; font-variant-numeric: lining-nums tabular-nums; color: var(--ivory) }

.buttons { display: flex; gap: 0.4rem }
.buttons .cue { margin-right: auto }

.hint { max-width: min(12rem, 38%); font-size: 0.85rem; line-height: 1.35; color: #f0d9b0 }

.review {
  max-width: 24rem;
  margin: 0 auto;
  padding: 0.9rem 1.2rem 1rem;
  border: 3px double var(--gold);
  border-radius: 0.5rem;
  background: rgb(22 9 22 / 0.95);
  text-align: center;
  pointer-events: auto;
  animation: descend 0.6s ease-out;
}

.review h2 { font-size: 1.6rem }
.review p { font-size: 0.92rem; line-height: 1.4 }
.review button { margin-top: 0.7rem }

@keyframes descend { from { opacity: 0; translate: 0 -1.5rem } }
@media (prefers-reduced-motion: reduce) { .review { animation: none } }
