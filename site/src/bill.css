.bill { display: flex; gap: 0.25rem }

.bill button {
  display: flex;
  gap: 0.4rem;
  align-items: center;
  justify-content: center;
  min-height: 2.25rem;
  padding: 0 0.75rem;
  border-radius: 0.4rem;
  font: 1rem var(--font-heading);
  color: var(--dim);
  white-space: nowrap;
}

.requests { display: flex; gap: 0.2rem; margin-top: 0.4rem }

.requests button {
  display: flex;
  flex: auto;
  gap: 0.2rem;
  align-items: center;
  justify-content: center;
  min-height: 2.25rem;
  border: 1px solid var(--rule);
  border-radius: 0.4rem;
  font-size: 0.75rem;
  color: var(--dim);
  white-space: nowrap;
}

:is(.bill, .requests) button:hover { color: var(--ivory) }
:is(.bill, .requests) button[aria-pressed="true"] { background: #4d1424; color: var(--ivory) }
.bill b { color: var(--gold) }
:is(.bill, .requests) :global(svg) { width: 0.85rem; height: 0.85rem; color: var(--gold); fill: var(--gold) }
.requests button :global(svg) { width: 0.65rem; height: 0.65rem }

.heading, .record { display: flex; align-items: baseline; justify-content: space-between }
:is(.heading, .record) button { font-size: 0.8rem; color: var(--dim) }
.notes p { margin: 0; font-size: 0.88rem; line-height: 1.4 }
.notes .best { margin-top: 0.3rem; color: var(--gold) }

@media (max-width: 79rem) {
  .bill span { display: none }
  .bill button { flex: auto }
}

/* A phone has room for every act and its star only if they close up. */
@media (max-width: 48rem) {
  .bill { gap: 0 }
  .bill button { gap: 0.2rem; padding: 0 0.2rem }
}
