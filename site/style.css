@import "stet/look";

@palette { color: #f5a524; gray: warm }

/* A kitchen screen is dark whatever the device prefers. */
:root {
  color-scheme: dark;
  --radius: 8px;
  --font-heading: Georgia, "Liberation Serif", serif;
  --font-ticket: ui-monospace, Menlo, Consolas, "Liberation Mono", monospace;
  --rail-height: 17.5rem;
  --lane: 1.3rem;
  --night: #14110f;
  --panel: #211d1a;
  --edge: #3a332d;
  --paper: #f6f0e1;
  --ink: #241f1a;
  --amber: #f5a524;
  --good: #86d993;
  --bad: #ff8573;
}

body { background: var(--night) }

.tone-grill { --tone: #ff7a59 }
.tone-fryer { --tone: #f2c94c }
.tone-stove { --tone: #62b5ff }
.tone-remakes { --tone: #b9a3e3 }

.panel {
  min-width: 0;
  padding: 0.6rem 0.75rem;
  border: 1px solid var(--edge);
  border-radius: 12px;
  background: var(--panel);
}

.panel > header {
  display: flex;
  flex-wrap: wrap;
  align-items: baseline;
  justify-content: space-between;
  gap: 0 1rem;
  margin-bottom: 0.45rem;
  color: var(--muted-foreground);
  font-size: 0.75rem;
}

.panel h2 {
  margin: 0;
  color: var(--tone, var(--foreground));
  font: 700 0.75rem/1.5 var(--font-sans);
  letter-spacing: 0.1em;
  text-transform: uppercase;
}

/* This fits the whole plan on a small laptop. */
@media (width >= 68rem) and (height < 52rem) {
  :root { font-size: 93.75%; --rail-height: 16.3rem; --lane: 1.1rem }
}

/* Toasts keep to the left, away from the pass and the portions. */
.toasts { --toasts-inset: auto auto 1rem 1rem }

@media (prefers-reduced-motion: reduce) {
  *, ::before, ::after { animation: none !important; transition: none !important }
}
