/* The rail's height is fixed, so the stations never move under the pointer. */
.rail {
  display: flex;
  align-items: flex-start;
  gap: 0.5rem;
  height: var(--rail-height);
  padding: 6px 0.5rem 4px;
  overflow: auto hidden;
  outline: none;
  background: linear-gradient(#b9b5ae, #6b665f 70%, #3d3934) top / 100% 12px no-repeat;
  scrollbar-width: thin;
}

.lull { margin: auto; color: var(--muted-foreground) }

.ticket {
  display: flex;
  flex: 0 1 12rem;
  flex-direction: column;
  gap: 0.3rem;
  min-width: 9.9rem;
  max-height: 100%;
  padding: 0.45rem 0.55rem 0.8rem;
  background: var(--paper);
  color: var(--ink);
  font: 0.75rem/1.2 var(--font-ticket);
  /* This tears the bottom edge. */
  mask: conic-gradient(from -45deg at bottom, #0000, #000 1deg 89deg, #0000 90deg) 50% / 10px 100%;
  animation: print 0.5s steps(8);
}

.ticket.rushed { background: #ffdfd4 }

@keyframes print { from { translate: 0 -100% } }

header { display: flex; align-items: center; gap: 0.35rem; font-size: 0.9rem }
time { margin-left: auto; color: #6b6154; font-size: 0.7rem }

.kind { font: 700 0.72rem var(--font-sans); white-space: nowrap }
.kind-hurried { color: #b3261e }
.kind-critic { color: #6a2fb5 }
.kind-slow { color: #175f8f }

.courses { display: grid; gap: 0.25rem; overflow-y: auto; scrollbar-width: thin }
.course { padding-top: 0.2rem; border-top: 1px dashed #a89e8c }

h3, li { display: flex; justify-content: space-between; white-space: nowrap }
h3 { margin: 0; color: inherit; font: inherit; font-weight: 700; letter-spacing: 0 }
h3 :first-child { text-transform: uppercase }
ul, li { margin: 0; padding: 0 }
li:focus-visible { outline: 1px solid transparent; box-shadow: inset 0 -2px var(--ink) }
abbr { margin-left: 0.2em; color: #b3261e; line-height: 1; text-decoration: none }

.done, .stage-served, .stage-waiting .where { color: #6b6154 }
.stage-cooking .where { color: #a84300; font-weight: 700 }
.stage-on_pass .where { color: #175f8f; font-weight: 700 }

.trouble { margin: 0.1rem 0 0; color: #7a5600; font: 700 0.72rem/1.3 var(--font-sans) }
.trouble.late { color: #b3261e }

/* A mark goes under its dish, so that the ticket stays as wide and its neighbors don't move. */
li:has(.mark) { flex-wrap: wrap; border-radius: 3px; background: #cfe6f7 }
.mark { flex-basis: 100%; color: #0d4a73; font-family: var(--font-sans); font-weight: 700 }
.mark-cold { color: #b3261e }

/* A ticket that lists both of its courses has no height to spare, so that one widens instead. */
.ticket:has(.mark):has(.course:first-child li):has(.course + .course li) {
  min-width: 14.4rem;
  line-height: 1.05;

  .mark { flex-basis: auto; margin: 0 0.3rem 0 auto }
  .where { order: 1 }
}
