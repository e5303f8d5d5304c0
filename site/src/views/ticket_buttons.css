footer { display: flex; gap: 0.25rem }

button {
  display: block;
  width: auto;
  padding: 0.3rem 0.4rem;
  border: 1px solid #a89e8c;
  border-radius: 5px;
  color: var(--ink);
  font: 0.72rem/1.3 var(--font-sans);
  text-align: center;
  white-space: nowrap;
}

button:hover { background: #0000001a }
button:focus-visible { outline: 2px solid var(--ink) }
button[aria-pressed="true"] { border-color: transparent; background: #175f8f; color: white }

.rush { flex: 1 }
.worthwhile { border-color: #b3261e; color: #b3261e }
.rush[aria-pressed="true"] { background: #b3261e }

/* The warning's line takes the place of the padding, so the button is no taller. */
.rush:has(.spoils) { padding-block: 0; line-height: 1.06 }
.spoils { display: block }
[aria-pressed="false"] .spoils { color: #0d4a73 }

/* Its edge is drawn inside it, and its margin takes back its padding, so a line is no bigger. */
.fire {
  margin: -1px 0 0 -0.4em;
  padding: 1px 0.2em 0;
  border: 0;
  border-radius: 3px;
  background: #fffdf7;
  box-shadow: inset 0 0 0 1px #a89e8c;
  font: inherit;
}

.fire:hover { background: #a84300; box-shadow: none; color: white }
.fire:focus-visible { outline-offset: -1px }
.fire[aria-disabled="true"] { background: none; box-shadow: none; color: inherit; opacity: 1; cursor: not-allowed }
