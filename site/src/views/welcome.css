.welcome { display: grid; align-content: center; gap: 2.5rem; max-width: 68rem; min-height: 100dvh; margin: auto; padding: 2rem 1rem }

.hero, .evenings { display: grid; grid-template-columns: repeat(auto-fit, minmax(min(100%, var(--least)), 1fr)) }
.hero { --least: 24rem; align-items: center; gap: 1.5rem 3rem }
.evenings { --least: 17rem; gap: 1rem }

h1 { margin: 0 0 1rem; font-size: clamp(2.6rem, 6vw, 4.2rem); line-height: 1.02 }
h1 em { display: block; color: var(--amber); font-weight: 400 }
p { margin: 0; color: var(--muted-foreground) }
.hero p { font-size: 1.15rem; line-height: 1.5 }

.panel.diagram { display: grid; gap: 0.7rem; margin: 0; padding: 1.25rem 5rem 1.25rem 1.25rem }
figcaption { color: var(--muted-foreground); font-size: 0.85rem }

.recipe { position: relative; display: flex; justify-content: end; padding-top: 1.4rem }
.recipe svg { position: absolute; top: 0.1rem; left: calc(100% + 0.7rem); width: 3.2rem; max-width: none }
.name, .step { width: calc(100% * var(--span) / var(--minutes)); font-size: 0.82rem; white-space: nowrap }
.name { position: absolute; top: 0 }
.step { padding: 0.2rem 0.5rem; border-right: 2px solid var(--panel); border-radius: 6px; background: var(--tone); color: var(--ink); font-weight: 700 }
time { color: var(--amber); font-family: var(--font-ticket) }

.panel.choice { display: grid; grid-template-rows: auto 1fr; gap: 0.75rem; padding: 1.25rem }
.badge { font-family: var(--font-sans) }
h3 { display: flex; align-items: center; justify-content: space-between; margin: 0; font: 700 1.4rem var(--font-heading) }
.facts { display: flex; flex-wrap: wrap; gap: 0 0.75rem; font-size: 0.82rem }
.facts span { color: var(--tone, var(--foreground)) }
