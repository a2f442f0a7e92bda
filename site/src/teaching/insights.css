summary {
  position: relative;
  display: flex;
  align-items: center;
  gap: 0.5rem;
  padding-block: 0.625rem 1.375rem;
}
summary b { flex: 1; font-weight: 500 }
summary small { color: var(--muted-foreground); font-weight: 400 }
details p { margin-block: 0 0.5rem }
.share {
  position: absolute;
  inset: auto 0 0.625rem;
  display: flex;
  height: 0.5rem;
  border-radius: 1rem;
  background: var(--muted);
}
.share span { min-width: 0.5rem; border-radius: inherit; background: var(--primary) }
