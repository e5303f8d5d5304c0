@import "stet/look";

@palette { color: #f5a524; gray: warm }

/* A kitchen screen is dark whatever the device prefers. */
:root {
  color-scheme: dark;
  --radius: 8px;
  --font-heading: Georgia, "Liberation Serif", serif;
  --font-ticket: ui-monospace, Menlo, Consolas, "Liberation Mono", monospace;
  --rail-height: 17.5rem;
  --lane: 1.3rem;
  --night: #14110f;
  --panel: #211d1a;
  --edge: #3a332d;
  --paper: #f6f0e1;
  --ink: #241f1a;
  --amber: #f5a524;
  --good: #86d993;
  --bad: #ff8573;
}

body { background: var(--night) }

.tone-grill { --tone: #ff7a59 }
.tone-fryer { --tone: #f2c94c }
.tone-stove { --tone: #62b5ff }
.tone-remakes { --tone: #b9a3e3 }

.panel {
  min-width: 0;
  padding: 0.6rem 0.75rem;
  border: 1px solid var(--edge);
  border-radius: 12px;
  background: var(--panel);
}

.panel > header {
  display: flex;
  flex-wrap: wrap;
  align-items: baseline;
  justify-content: space-between;
  gap: 0 1rem;
  margin-bottom: 0.45rem;
  color: var(--muted-foreground);
  font-size: 0.75rem;
}

.panel h2 {
  margin: 0;
  color: var(--tone, var(--foreground));
  font: 700 0.75rem/1.5 var(--font-sans);
  letter-spacing: 0.1em;
  text-transform: uppercase;
}

/* This fits the whole plan on a small laptop. */
@media (width >= 68rem) and (height < 52rem) {
  :root { font-size: 93.75%; --rail-height: 16.3rem; --lane: 1.1rem }
}

/* Toasts keep to the left, away from the pass and the portions. */
.toasts { --toasts-inset: auto auto 1rem 1rem }

/* On the other screens they stay below the buttons. The newest is first, and the rest scroll. */
@media (width >= 68rem) {
  .toasts:not(.over-plan) { max-height: 8rem !important; overflow-y: auto }
}

/* Where the plan is in view, they lie over its far end, which has no ticket, button or log line.
   They follow it as the page scrolls, and many of them spread along it. */
@supports (anchor-name: --plan) {
  @media (width >= 68rem) and (height >= 36rem) {
    .plan .chart { anchor-name: --plan }

    .toasts.over-plan {
      --toasts-inset: anchor(top) anchor(right) anchor(bottom) anchor(left);
      position-anchor: --plan;
      display: flex;
      flex-flow: column wrap-reverse;
      align-content: flex-start;
      column-gap: 0.5rem;
      width: auto;
      height: auto;
      overflow: hidden;
      pointer-events: none;
    }

    .over-plan .toast { width: 20rem; pointer-events: auto }

    /* They're drawn above an open dialog, so they go to the left of it. */
    dialog .toasts.over-plan { flex-wrap: nowrap; width: 20rem }
  }
}

@media (prefers-reduced-motion: reduce) {
  *, ::before, ::after { animation: none !important; transition: none !important }
}
