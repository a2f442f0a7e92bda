.timeline {
  --names: 2.75rem;
  position: relative;
  margin: 0;
  padding-right: 0.75rem;
  direction: ltr;
}
.lane {
  display: grid;
  grid-template-columns: var(--names) 1fr;
  align-items: center;
  justify-items: start;
}
.name { font-size: 0.75rem; font-weight: 700; color: var(--muted-foreground) }
.track { position: relative; z-index: 1; width: 100%; height: 2rem }
.track > * { position: absolute; top: 50%; translate: 0 -50% }
.cpu { margin-bottom: 0.5rem }
.cpu .track {
  height: 2.5rem;
  border-radius: 0.375rem;
  background: color-mix(in srgb, var(--foreground) 5%, transparent);
}

.bar {
  display: grid;
  place-content: center;
  height: 1.125rem;
  overflow: hidden;
  border-radius: 0.25rem;
  background: var(--process, var(--muted-foreground));
  color: var(--on-process);
}
.cpu .bar { height: 100%; border-radius: 0.375rem; outline: 1px solid var(--card) }

.waiting { border-top: 2px dotted var(--process, var(--muted-foreground)) }
.arrival {
  width: 0.625rem;
  height: 0.625rem;
  border: 2px solid var(--process, var(--muted-foreground));
  border-radius: 50%;
  background: var(--card);
}
.slip {
  display: grid;
  place-content: center;
  width: 1.125rem;
  height: 1.125rem;
  border-radius: 50%;
  outline: 2px solid var(--card);
  background: var(--wrong);
  color: var(--on-process);
  font-size: 0.75rem;
}
.track > :is(.arrival, .slip) { translate: -50% -50% }

/* The axis lies behind the lanes, so that each tick is also a grid line. */
.axis { position: absolute; inset: 0 0.75rem 3.25rem var(--names) }
.axis > span { position: absolute; inset-block: 0; border-left: 1px solid var(--border) }
.axis small {
  position: absolute;
  top: 100%;
  translate: -50% 0.125rem;
  font-size: 0.75rem;
  color: var(--muted-foreground);
}
.axis .now { border-left: 2px solid var(--primary); margin-left: -1px }
.now small {
  padding-inline: 0.5rem;
  border-radius: 1rem;
  background: var(--primary);
  color: var(--primary-foreground);
  font-weight: 700;
}
@media (width < 40rem) { .tick:nth-child(even) small { display: none } }

figcaption {
  display: flex;
  justify-content: end;
  align-items: end;
  gap: 0.875rem;
  height: 3.25rem;
  margin: 0;
  font-size: 0.75rem;
  color: var(--muted-foreground);
}
figcaption span { display: flex; align-items: center; gap: 0.375rem; white-space: nowrap }
figcaption :is(.waiting, .bar) { width: 1rem; max-height: 0.625rem }

@media (prefers-reduced-motion: no-preference) {
  .track > :is(.bar, .waiting), .now { transition: width 0.45s ease-out, left 0.45s ease-out }
  .track > .bar { animation: grow 0.45s ease-out }
}
@keyframes grow { from { width: 0 } }
