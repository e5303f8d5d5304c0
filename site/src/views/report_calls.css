p { margin: 0; color: var(--muted-foreground) }

.list > li {
  display: grid;
  grid-template-columns: 1fr auto auto;
  align-items: center;
  gap: 0.2rem 0.6rem;
  padding: 0.4rem 0;
}

header button { font-size: inherit }
li button { grid-area: 1 / 3 }
time { margin-right: 0.2rem; color: var(--muted-foreground); font-family: var(--font-ticket) }
.gain { color: var(--good) }
.loss { color: var(--bad) }

.list .tables { display: flex; flex-wrap: wrap; grid-area: 2 / 1 / 3 / -1; gap: 0.2rem 0.6rem; font-size: 0.72rem }
.list .tables:empty { display: none }
