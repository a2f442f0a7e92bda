/* The verdict is scrolled clear of the shell's bars. The top one is 3.25rem of --look-bars, and
   the rest is the one at the foot of a phone. */
.verdict { scroll-margin-block: var(--look-bars) calc(var(--look-bars) - 3.25rem + 0.75rem) }

/* It covers the top bar, which no choice can be scrolled over. So a pick never lands on its button,
   and nor does the second half of a double tap on that button land on a choice. */
.hold {
  position: fixed;
  z-index: 100;
  inset: 0 0 auto;
  display: flex;
  align-items: center;
  justify-content: center;
  gap: 0.75rem;
  min-height: 3.25rem;
  padding-inline: 1rem;
  background: color-mix(in srgb, var(--warning) 35%, var(--background));
  font-size: 0.8125rem;
  line-height: 1.3;
}
.hold p { margin: 0 }
.hold strong { display: block }
.hold button { flex: none; align-self: start; height: 2.25rem; margin-top: 0.5rem }
.held :global(.choices) { opacity: 0.4 }
