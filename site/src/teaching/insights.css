summary {
  position: relative;
  display: flex;
  align-items: center;
  gap: 0.5rem;
  padding-block: 0.625rem 1.375rem;
}
summary b { flex: 1; font-weight: 500 }
summary small { color: var(--muted-foreground); font-weight: 400 }
details p { margin-block: 0 0.5rem }
ul { margin: 0 0 0.5rem; padding: 0; list-style: none }

/* The address has a column and a badge of its own, where no name can reach. */
li {
  display: grid;
  grid-template-columns: repeat(2, minmax(0, 18rem));
  align-items: start;
  gap: 0.75rem;
  margin: 0;
  padding-block: 0.375rem;
  border-top: 1px solid var(--border);
}
.address { justify-self: start; height: auto; white-space: normal; overflow-wrap: anywhere }
.share {
  position: absolute;
  inset: auto 0 0.625rem;
  display: flex;
  height: 0.5rem;
  border-radius: 1rem;
  background: var(--muted);
}
.share span { min-width: 0.5rem; border-radius: inherit; background: var(--primary) }
