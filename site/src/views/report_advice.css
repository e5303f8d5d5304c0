/* It's as tall while it looks as when it has found, so nothing moves under the pointer. */
.advice { display: grid; grid-template: auto 1fr / 1fr auto; align-items: center; gap: 0.2rem 0.75rem; min-height: 7.5rem }
h2 { grid-column: 1 / -1 }
p { margin: 0; color: var(--muted-foreground); font-size: 0.8rem }
b { display: block; color: var(--foreground); font-size: 0.95rem }
