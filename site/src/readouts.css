.figures { display: grid; grid-template-columns: repeat(3, 1fr); gap: 0.5rem; margin: 0.4rem 0 0 }
.figures div { display: block }
dt { font-size: 0.78rem; color: var(--dim); white-space: nowrap }
dd { margin: 0; font: 600 1.25rem var(--font-heading); font-variant-numeric: lining-nums tabular-nums; white-space: nowrap }

.bounce { --tone: #6fa8e8 }
.sway { --tone: #f2789f }
.air { --tone: #33223a }

.energy svg { display: block; width: 100%; height: 6rem; border-radius: 0.3rem; background: #33223a }
polygon { fill: var(--tone) }
.axis { display: flex; justify-content: space-between; font-size: 0.7rem; color: var(--dim) }

.energy dt::before {
  content: "";
  display: inline-block;
  width: 0.6rem;
  height: 0.6rem;
  margin-right: 0.3rem;
  border-radius: 2px;
  background: var(--tone);
}
