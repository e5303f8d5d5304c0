.plan { --marks: 2.4rem }

.chart { display: flex; overflow-x: auto; font-size: 0.72rem; scrollbar-width: thin }

.names { display: grid; flex: none; width: 2.8rem; font-weight: 700 }
.names span { display: flex; align-items: center; color: var(--tone, var(--muted-foreground)) }
.names .out { align-items: end; height: var(--marks) }

.lanes { position: relative; height: calc(var(--places) * var(--lane) + 2px); margin-top: 0.3rem }

/* With `hidden`, focusing a bar at the edge would scroll the plan away from the present. */
.window { position: relative; flex: 1; min-width: 42rem; overflow: clip; container-type: inline-size }

/* This shades the past, and its edge is the present. */
.window::after {
  content: "";
  position: absolute;
  inset: 0 auto 0 0;
  width: calc(100% * var(--behind) / (var(--behind) + var(--ahead)));
  border-right: 2px solid var(--amber);
  background: linear-gradient(90deg, var(--panel), #211d1a33);
  pointer-events: none;
}

/* The bars don't inherit the time, so a frame restyles only the track. */
@property --now { syntax: "<number>"; inherits: false; initial-value: 0 }

.track {
  --minute: calc(100cqw / (var(--behind) + var(--ahead)));
  position: relative;
  display: grid;
  width: calc((var(--now) + var(--ahead)) * var(--minute));
  translate: calc((var(--behind) - var(--now)) * var(--minute));
}

.track .lanes { background: color-mix(in srgb, var(--tone) 8%, transparent) }

.marks { height: var(--marks) }
time, .leaving, .bar { position: absolute; left: calc(var(--from) * var(--minute)) }
time { inset-block: 0; padding-left: 0.25rem; border-left: 1px solid var(--edge); color: var(--muted-foreground) }

.leaving {
  inset-block: 1.25rem 0;
  display: flex;
  align-items: start;
  gap: 1px;
  translate: -50%;
  background: repeating-linear-gradient(#ffffff66 0 3px, #0000 3px 6px) center / 1px 100% no-repeat;
  font-size: 0.66rem;
}

.bar {
  --color: oklch(0.8 0.12 var(--hue));
  top: calc(var(--place) * var(--lane) + 2px);
  width: calc((var(--to) - var(--from)) * var(--minute) - 2px);
  height: calc(var(--lane) - 2px);
  padding: 0 0.25rem;
  overflow: hidden;
  border: 1px solid var(--color);
  border-radius: 5px;
  background: color-mix(in srgb, var(--color) 10%, var(--panel));
  color: var(--color);
  line-height: calc(var(--lane) - 4px);
  /* The label keeps up with the present, as its bar slides into the past. */
  text-indent: calc(var(--gone) * var(--minute));
  text-overflow: ellipsis;
  white-space: nowrap;
  transition: left 0.5s, top 0.5s, opacity 0.2s, background-color 0.3s;
}

.started { background: var(--color); color: var(--ink) }
.binned { --color: #8b827a; text-decoration: line-through }
.dimmed { opacity: 0.3 }

.times { color: var(--foreground) }
.chart:focus-visible { border-radius: 5px; outline: 2px solid var(--amber); outline-offset: 3px }
.bar:focus-visible { z-index: 1; outline: 2px solid white; outline-offset: 0; opacity: 1 }
