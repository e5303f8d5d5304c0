main { outline: none }

.kitchen {
  display: grid;
  grid-template-columns: minmax(0, 1fr);
  gap: 0.6rem;
  max-width: 110rem;
  margin: 0 auto;
  padding: 0 1rem 1rem;
}

.line { display: flex; flex-wrap: wrap; gap: 0.6rem }
.line > :global(*) { flex-grow: 1 }

.office { display: grid; grid-template-columns: minmax(0, 1fr); gap: 0.6rem }

@media (width >= 68rem) {
  .office { grid-template: auto 1fr / minmax(0, 1fr) 20.5rem }
  .office > :global(.pantry) { grid-area: 1 / 2 / 3 }
}
