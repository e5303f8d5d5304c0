ol { min-height: 3lh; margin: 0; padding: 0; columns: 20rem 2; font-size: 0.8rem; line-height: 1.6; list-style: none }
li { margin: 0; break-inside: avoid }
time { margin-right: 0.3rem; color: var(--muted-foreground); font-family: var(--font-ticket) }
.bad { color: var(--bad) }
