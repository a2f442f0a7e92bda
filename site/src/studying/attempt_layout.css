.attempt { --gap: 1rem; outline: none }
.attempt > .card { padding-bottom: 0.75rem }
.attempt > :global(h2:not(.question)) { margin-top: 1rem }
.score { color: var(--muted-foreground) }
.score strong { color: var(--foreground); font-size: 1.75rem; font-variant-numeric: tabular-nums }
