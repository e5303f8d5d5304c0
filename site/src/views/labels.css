.table-chip {
  display: inline-block;
  min-width: 2.1em;
  padding: 0 0.35em;
  border-radius: 5px;
  background: oklch(0.8 0.12 var(--hue));
  color: var(--ink);
  font-family: var(--font-sans);
  font-weight: 700;
  line-height: 1.45;
  text-align: center;
}

.retake { font-family: var(--font-sans); letter-spacing: 0; vertical-align: middle }
