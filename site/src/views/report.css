.report { display: grid; grid-template-columns: minmax(0, 1fr); gap: 1.1rem; max-width: 88rem; margin: auto; padding: 1.5rem 1rem }

/* The calls go beside the tables, so that a long list of them pushes nothing down. */
@media (width >= 68rem) {
  .report { grid-template-columns: minmax(0, 1fr) 26rem; align-items: start }
  header { grid-column: 1 / -1 }
  .summary, .report > :global(.advice) { align-self: stretch }
}

header { display: flex; flex-wrap: wrap; align-items: center; gap: 1rem 1.5rem }
hgroup { flex: 1 1 14rem }
h1, p, dl, dd { margin: 0 }
h1 { font-size: clamp(1.4rem, 4vw, 1.9rem); outline: none }
.verdict, .comparison { font-size: 1rem }
.comparison { color: var(--foreground) }

.score {
  display: grid;
  place-content: center;
  width: 6.5rem;
  height: 6.5rem;
  border-radius: 50%;
  background:
    radial-gradient(closest-side, var(--night) 84%, #0000 86%),
    conic-gradient(var(--amber) calc(var(--score) * 1%), var(--edge) 0);
  color: var(--muted-foreground);
  font-size: 0.75rem;
  text-align: center;
}

.score b { color: var(--foreground); font-size: 2.2rem; line-height: 1 }

.summary { display: grid; grid-template-columns: repeat(auto-fit, minmax(min(100%, 24rem), 1fr)); gap: 1rem }

dl { display: flex; flex-wrap: wrap; align-items: center; justify-content: space-around; gap: 0.5rem 1rem }
dt { color: var(--muted-foreground); font-size: 0.8rem }
dd { font-size: clamp(1.2rem, 3vw, 1.8rem); font-weight: 700 }

.causes p { display: flex; align-items: center; gap: 0.5rem; margin-top: 0.15rem; white-space: nowrap }
.causes span { width: 4.2rem }
.causes i { width: calc((100% - 9rem) * var(--share)); height: 0.8rem; border-radius: 3px; background: var(--tone) }
