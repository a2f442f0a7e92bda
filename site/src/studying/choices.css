.question { font-size: 1.125rem; text-wrap: wrap }
.question span {
  margin-right: 0.25rem;
  padding: 0.125rem 0.625rem;
  border-radius: 1rem;
  background: var(--primary);
  color: var(--primary-foreground);
}

.choices {
  display: grid;
  grid-template-columns: repeat(auto-fit, minmax(8.25rem, 1fr));
  gap: 0.625rem;
}
.choice {
  position: relative;
  display: grid;
  grid-template: auto auto 0.375rem / 1fr;
  gap: 0.375rem;
  height: auto;
  padding: 0.75rem;
  border: 2px solid color-mix(in srgb, var(--process) 35%, transparent);
  border-radius: 0.75rem;
  text-align: start;
}
.choice:enabled:hover {
  border-color: var(--process);
  background: color-mix(in srgb, var(--process) 8%, transparent);
}
/* In the grid, the look's spinner would resize a busy button, and so move the verdict below it. */
.choice[aria-busy=true]::before { position: absolute; top: 0.5rem; right: 0.5rem }
/* It lets a click through, so that the workbench hears a double tap that finishes a process. */
.choice:disabled { border-style: dashed; opacity: 0.5; pointer-events: none }
.choice small { color: var(--muted-foreground) }
.facts { display: grid }
.facts b { font-size: 1rem }
.gauge {
  display: flex;
  height: 100%;
  overflow: hidden;
  border-radius: 1rem;
  background: color-mix(in srgb, var(--process) 18%, transparent);
}
.gauge span { background: var(--process) }

@media (width < 40rem) {
  .question { min-height: 2lh }
  .choices { grid-template-columns: repeat(auto-fit, minmax(6.75rem, 1fr)); gap: 0.375rem }
  .choice { gap: 0.25rem; padding: 0.5rem }
  .facts b { font-size: 0.8125rem }
}

.feedback {
  display: grid;
  grid-template-columns: auto 1fr;
  align-items: center;
  gap: 0.375rem 0.625rem;
  padding: 0.75rem 1rem;
  border-radius: var(--radius);
  background: color-mix(in srgb, currentcolor 9%, transparent);
}
.feedback.right { color: var(--right) }
.feedback.wrong { color: var(--wrong) }
.feedback p { grid-column: 2; max-width: none; margin: 0 }
.feedback p:not(.muted) { color: var(--foreground) }
