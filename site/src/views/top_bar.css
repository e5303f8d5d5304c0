.top-bar {
  position: sticky;
  top: 0;
  z-index: 5;
  display: flex;
  flex-wrap: wrap;
  align-items: center;
  gap: 0.4rem 1.25rem;
  padding: 0.6rem 0 0.3rem;
  background: var(--night);
}

h1, p { margin: 0 }
h1 { font-size: 1.35rem }

.clock {
  color: var(--amber);
  font: 700 1.9rem/1 var(--font-ticket);
  text-shadow: 0 0 14px #f5a52466;
}

.controls { display: flex; align-items: center; gap: 0.4rem }
.play { min-width: 6.5rem }

.progress { display: flex; gap: 0.75rem; margin-left: auto; color: var(--muted-foreground) }
.progress strong { color: var(--foreground) }

@media (width < 56rem) {
  .top-bar { column-gap: 0.75rem }
  h1 { font-size: 1.1rem }
  .clock { font-size: 1.5rem }
  .controls { order: 1; width: 100% }
  .progress { flex-direction: column; gap: 0; font-size: 0.7rem; text-align: right }
}
