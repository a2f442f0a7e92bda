.welcome {
  display: grid;
  grid-template-columns: repeat(auto-fit, minmax(min(22rem, 100%), 1fr));
  align-content: center;
  align-items: center;
  gap: 2.5rem;
  max-width: 62rem;
  min-height: 100dvh;
  margin-inline: auto;
  padding: 1.5rem;
}
h1 { font-size: clamp(2.25rem, 5vw, 3.25rem) }
.lead { font-size: 1.125rem; color: var(--muted-foreground) }
.sample { display: flex; gap: 3px; margin-block: 0.75rem }
.sample b {
  flex-basis: 0;
  padding-block: 0.875rem;
  border-radius: 0.5rem;
  background: var(--process);
  color: var(--on-process);
  font-size: 1.125rem;
  text-align: center;
}
.sample .next {
  flex-grow: 3;
  outline: 2px dashed var(--input);
  outline-offset: -2px;
  color: var(--muted-foreground);
}
ul { display: grid; gap: 0.625rem; padding: 0 }
li { display: flex; align-items: center; gap: 0.625rem; margin: 0; font-size: 1rem }
