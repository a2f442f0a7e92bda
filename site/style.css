@import "stet/look";

/* The build works out the page's colors from this one. */
@palette { color: #4f46e5 }

.sign-in { width: 100%; max-width: 24rem; margin-inline: auto }
.signed-out { visibility: hidden }
.sign-in-again { width: 26rem; border: 0; background: none; box-shadow: none }
.sign-in-again[open] { display: grid; gap: 1rem }
.sign-in-again > .row { order: -1 }
.sign-in-again::backdrop { background: var(--background) }
fieldset[name=code] { display: contents }

/* A question may have someone's name in it. */
dialog.confirm h2 { overflow: clip; overflow-clip-margin: 0.25em; overflow-wrap: anywhere }

.back-link {
  display: flex;
  align-items: center;
  gap: 0.375rem;
  width: fit-content;
  margin-bottom: 0.25rem;
  color: var(--muted-foreground);
  text-decoration: none;
}
.back-link:hover { color: var(--primary-text) }
.short-form { max-width: 28rem }
.cards {
  display: grid;
  grid-template-columns: repeat(auto-fill, minmax(min(19rem, 100%), 1fr));
  gap: 1rem;
}
.card.dashed { border: 1px dashed var(--input); background: none; box-shadow: none }

/* Each process has a color. None is red or green, which are kept for wrong and right. */
:root {
  --on-process: light-dark(#fff, #14131f);
  --right: light-dark(#15803d, #4ade80);
  --wrong: light-dark(#dc2626, #f87171);
}
.process-0 { --process: light-dark(#2563eb, #7db1ff) }
.process-1 { --process: light-dark(#b45309, #fbbf24) }
.process-2 { --process: light-dark(#0e7490, #3fd4e8) }
.process-3 { --process: light-dark(#a21caf, #eb8df7) }
.process-4 { --process: light-dark(#5b21b6, #b5a1fc) }
.process-5 { --process: light-dark(#6b4f3a, #d6b99d) }
.process-6 { --process: light-dark(#6b7280, #9ca3af) }

.token {
  display: inline-grid;
  flex: none;
  place-content: center;
  min-width: 1.5rem;
  height: 1.5rem;
  padding-inline: 0.25rem;
  border-radius: 0.375rem;
  background: var(--process);
  color: var(--on-process);
  font-size: 0.8125rem;
  font-weight: 700;
}

.policy-rule {
  max-width: none;
  padding: 0.75rem 1rem;
  border-radius: var(--radius);
  background: color-mix(in srgb, var(--primary) 9%, transparent);
}
.process-facts { --gap: 0.5rem 1.5rem; color: var(--muted-foreground) }
.decisions .time {
  width: 3.25rem;
  flex: none;
  color: var(--muted-foreground);
  font-variant-numeric: tabular-nums;
}

.class-card {
  display: grid;
  align-content: space-between;
  gap: 1rem;
  min-height: 9rem;
  border-top: 4px solid var(--primary);
  color: inherit;
  text-decoration: none;
  overflow-wrap: anywhere;
}
.class-card:hover { border-color: var(--primary) }
.join-code strong { font: 700 1.25rem ui-monospace, monospace; letter-spacing: 0.05em }

.exercises > li { flex-wrap: wrap; align-items: center; justify-content: end; gap: 0.5rem 0.75rem }
:is(.exercises, .decisions) small { white-space: normal }
@media (width < 40rem) { .exercises > li > div { flex-basis: 75% } }
.exercises > li > div > a {
  font-weight: 600;
  color: inherit;
  text-decoration: none;
  overflow-wrap: anywhere;
}
.exercises > li > div > a:hover { text-decoration: underline }
.exercises > li > :is(.button, button:not(.icon)) { min-width: 5.5rem }
.policy-tile {
  display: grid;
  flex: none;
  place-content: center;
  width: 3rem;
  height: 2.5rem;
  border-radius: var(--radius);
  background: color-mix(in srgb, var(--primary) 12%, transparent);
  color: var(--primary-text);
  font-size: 0.75rem;
  font-weight: 700;
}

.editor {
  display: grid;
  grid-template-columns: minmax(0, 1fr);
  align-items: start;
  gap: 2rem;
  max-width: none;
}
@media (width > 56rem) { .editor { grid-template-columns: 21rem minmax(0, 1fr) } }
.process-fields {
  display: grid;
  grid-template-columns: auto 1fr 1fr;
  align-items: center;
  gap: 0.5rem;
}
.process-fields b { font-weight: 500 }
.process-fields input { width: 100% }
.coverage {
  display: grid;
  grid-template-columns: repeat(auto-fill, minmax(min(18rem, 100%), 1fr));
  gap: 0.375rem;
  margin: 0;
  padding: 0;
}
.coverage li { display: flex; align-items: center; gap: 0.5rem; margin: 0 }
.coverage .revealed svg { color: var(--right) }
.coverage .missed { color: var(--muted-foreground) }

.finding {
  display: grid;
  grid-template-columns: 1fr auto;
  align-content: start;
  align-items: start;
  gap: 0.5rem;
}
.finding > * { margin: 0 }
.finding p { grid-column: 1 / -1 }
.grade-link { text-decoration: none }
