.workbench { --gap: 1rem; outline: none }
.workbench > .card { padding-bottom: 0.75rem }
.workbench > :global(h2:not(.question)) { margin-top: 1rem }
.score { color: var(--muted-foreground) }
.score strong { color: var(--foreground); font-size: 1.75rem; font-variant-numeric: tabular-nums }

/* The verdict is scrolled clear of the shell's bars. The top one is 3.25rem of --look-bars, and
   the rest is the one at the foot of a phone. */
.verdict { scroll-margin-block: var(--look-bars) calc(var(--look-bars) - 3.25rem + 0.75rem) }
