fieldset { display: grid; gap: 0.15rem; min-width: 0; margin: 0; padding: 0; border: 0 }

.slider {
  display: grid;
  grid-template-columns: 5.4rem minmax(0, 1fr) 3.9rem;
  gap: 0.4rem;
  align-items: center;
  font-size: 0.85rem;
  font-weight: 400;
}

.slider > * { grid-area: auto }
.slider input { width: 100%; height: 1.8rem; margin: 0; accent-color: var(--gold); touch-action: pan-y }
.shown { text-align: right; color: var(--dim); font-variant-numeric: tabular-nums; white-space: nowrap }

.meter {
  --needle: #f08a7a;
  margin-bottom: 0.35rem;
  padding: 0.5rem 0.75rem 0.55rem;
  border: 1px solid var(--rule);
  border-radius: 0.5rem;
  background: #1d101d;
}

.meter.in-tune { --needle: #8fe0b0; border-color: #3f7558 }
.meter p { margin: 0; font-size: 0.85rem }
.meter b { font: 700 1.6rem var(--font-heading); color: var(--needle) }

/* Two lines are kept for the advice, so that the sliders stay put when it changes. */
.meter small { display: block; min-height: 2.6em; font-size: 0.8rem; line-height: 1.3; color: var(--dim) }

.scale {
  position: relative;
  display: flex;
  justify-content: space-between;
  margin: 0.35rem 0 0.2rem;
  padding-top: 0.65rem;
  font-size: 0.7rem;
  color: var(--dim);
  background: linear-gradient(90deg, var(--rule) 30%, var(--gold) 50%, var(--rule) 70%) top / 100% 0.4rem no-repeat;
}

.scale i {
  position: absolute;
  top: -0.25rem;
  width: 5px;
  height: 0.9rem;
  translate: -50%;
  border-radius: 2px;
  background: var(--needle);
  box-shadow: 0 0 0 2px #1d101d;
}

/* Where there's room, a slider gets a line of its own, which makes it easier to set finely. */
@media (min-width: 64.01rem) and (min-height: 50rem) {
  .slider { grid-template-columns: 1fr auto; gap: 0 }
  .slider input { grid-area: 2 / 1 / 3 / 3; height: 1.4rem }
}
