aside { flex: 0 1 30rem; min-width: 17rem; margin: auto; padding: 1rem }
h2 { margin: 0; font-size: 1.25rem; outline: none }
p { margin: 0.6rem 0; color: var(--muted-foreground) }
b, dt { color: var(--amber); font-weight: 700 }

.help { width: min(40rem, 100vw - 2rem) }
.calls { display: grid; grid-template-columns: 4rem 1fr; align-items: baseline; gap: 0.5rem 0.75rem; margin: 1rem 0 }
dt, dd { margin: 0 }
