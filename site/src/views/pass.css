section.pass.panel {
  flex: 100 1 22rem;
  background: radial-gradient(70% 90% at 50% 0, #f5a5242b, #0000), var(--panel);
}

.shelf { display: flex; gap: 1rem; min-height: 6rem; overflow: auto hidden; outline: none; scrollbar-width: thin }
.bare { margin: auto; color: var(--muted-foreground); font-size: 0.85rem }

.group { flex: none }
.group p { display: flex; align-items: center; gap: 0.4rem; height: 1.6rem; margin: 0.2rem 0 0; font-size: 0.72rem }
.group p button { height: 1.5rem; min-height: 0; padding: 0 0.5rem; font-size: 0.72rem; font-weight: 700 }
.plates { display: flex; gap: 0.2rem }

.warmth-hot { --warmth: #ff9d4d }
.warmth-lukewarm { --warmth: #d9d08c }
.warmth-cold { --warmth: #7cc4ff }

.plate { position: relative; display: block; width: 4.1rem; padding: 0; border-radius: 50% }
.plate:disabled { opacity: 1; animation: away 0.6s ease-out }
svg { display: block; width: 100% }

@keyframes away { from { opacity: 0; translate: -1.5rem } }

/* As a plate cools, its color drains, its steam thins and the ring round it runs down. */
.china { filter: saturate(calc(1 - 0.75 * var(--chill))); transition: filter 1s }
.steam { opacity: calc(1 - 1.6 * var(--chill)); transition: opacity 1s }
.steam path { fill: none; stroke: white; stroke-width: 3; stroke-linecap: round; filter: blur(1px); animation: rise 1.6s infinite }

@keyframes rise {
  from { opacity: 0; translate: 0 4px }
  40% { opacity: 0.85 }
  to { opacity: 0; translate: 0 -10px }
}

.gauge {
  fill: rgb(90 170 255 / calc(0.4 * var(--chill)));
  stroke: var(--warmth);
  stroke-width: 3;
  stroke-dasharray: 1;
  stroke-dashoffset: calc(var(--chill) * 1px);
  transition: all 1s;
}

.degrees {
  position: absolute;
  right: 0;
  bottom: 0;
  padding: 0 0.3em;
  border-radius: 1em;
  background: var(--warmth);
  color: var(--ink);
  font-size: 0.72rem;
  font-weight: 700;
}
