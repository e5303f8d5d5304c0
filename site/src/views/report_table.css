/* These two columns sort by a number, but are read as words. */
.reviews :global(:is(th, td):nth-child(-n + 2)) { text-align: start }
.reviews :global(th:nth-child(-n + 2) button) { flex-direction: row }

.holdups { display: flex; flex-wrap: wrap; align-items: center; gap: 0.2rem 0.75rem; white-space: normal }
.punctual { color: var(--good) }

.meter { display: flex; width: 8rem; height: 0.7rem; overflow: hidden; border-radius: 3px; background: var(--panel) }
.meter i { background: var(--tone) }
