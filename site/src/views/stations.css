.station.full { border-color: var(--tone) }
.full .load { color: var(--tone); font-weight: 700 }

.places { display: flex; gap: 0.3rem; min-height: 6rem; outline: none }

.place { position: relative; display: block; align-self: start; width: 4.4rem; padding: 0; text-align: center }
svg { display: block; width: 100% }

.caption { display: block; margin-top: 0.3rem; font-size: 0.72rem; white-space: nowrap }

.heat { opacity: 0.12 }
.lit .heat { opacity: 1; animation: flicker 0.9s infinite alternate }
.food { animation: land 0.35s ease-out }

.place:disabled { color: var(--bad); opacity: 1 }
.place:disabled .food { opacity: 0; rotate: 120deg; translate: 0 40px; transition: all 0.6s ease-in }

@keyframes flicker { to { opacity: 0.65 } }
@keyframes land { from { opacity: 0; scale: 1.5 } }

.verb {
  position: absolute;
  inset: 1.5rem 0.4rem auto;
  border-radius: 5px;
  background: #b3261e;
  color: white;
  font-size: 0.75rem;
  font-weight: 700;
  line-height: 1.9;
  opacity: 0;
}

.place:enabled:is(:hover, :focus-visible) .verb { opacity: 1 }

/* On a phone, the fryer and the stove share a row. */
@media (width < 34rem) {
  .places { min-height: 5.2rem }
  .place { width: 2.85rem }
  .caption { font-size: 0.65rem; white-space: normal }
  .caption :global(b) { display: block }
  .verb { inset: 0.7rem 0 auto }
}
