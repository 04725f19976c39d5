.panel {
  min-width: 0;
  padding: 0.6em 0.7em;
  border: 1px solid var(--border);
  border-radius: var(--radius);
  font-size: max(0.95rem, 1.12vw);
  font-variant-numeric: tabular-nums;
}

header { display: flex; gap: 0.5em; align-items: center; justify-content: space-between; }
h3 { margin: 0; font-size: 1.3em; line-height: 1.2; }
.letter { margin-right: 0.2em; color: var(--primary-text); font-family: var(--font-sans); font-size: 1.3em; font-weight: 800; }

.verdict { flex: none; padding: 0 0.45em; border-radius: 0.4em; background: #ffcd66; color: #051a2c; font-weight: 600; }
.verdict.poor { background: #ff9b93; }
