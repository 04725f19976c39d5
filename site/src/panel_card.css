.panel {
  min-width: 0;
  padding: 0.6em 0.7em;
  border: 1px solid var(--border);
  border-radius: var(--radius);
  font-size: max(0.95rem, 1.12vw);
  font-variant-numeric: tabular-nums;
  container-type: inline-size;
}

header { display: flex; gap: 0.5em; align-items: center; justify-content: space-between; }
h3 { margin: 0; font-size: 1.3em; line-height: 1.2; }
.letter { margin-right: 0.2em; color: var(--primary-text); font-family: var(--font-sans); font-size: 1.3em; font-weight: 800; }

.verdict { flex: none; padding: 0 0.45em; border-radius: 0.4em; background: #ffcd66; color: #051a2c; font-weight: 600; }
.verdict.poor { background: #ff9b93; }

.panel-figures { display: grid; grid-template-columns: 1fr 1fr; gap: 0.1em 1em; margin: 0.4em 0 0; }
.panel-figures div { display: flex; flex-wrap: wrap; gap: 0 0.3em; align-items: baseline; }
dt { min-width: 5.2em; color: inherit; font-size: 0.9em; font-weight: 400; }
dd { margin: 0; font-size: 1em; font-weight: 700; }

/* Long numbers get smaller type and long headings wrap, so that no column is scrolled to or cut off. */
.quartiles { margin: 0.4em 0 0; padding: 0; overflow: visible; font-size: min(1em, 100cqi / (8 + 0.62 * var(--digits))); }
.quartiles :global(table) { width: 100%; min-width: 0; font-size: inherit; }
.quartiles :global(:is(th, td)) { position: static; height: auto; padding: 0.1em 0 0.1em 0.5em; color: inherit; font-size: inherit; }
.quartiles :global(:is(th, td):first-child) { padding-left: 0; font-size: 0.9em; white-space: nowrap; }
.quartiles :global(th) { font-size: 0.9em; font-weight: 600; white-space: normal; }

@media print {
  /* Panels run on like words, three to a line, since no browser cuts a line at the end of a page. */
  .panel { display: inline-block; width: min(33.3% - 2mm, 64mm); margin: 1mm; border-color: #888; font-size: 8.5pt; vertical-align: top; }
  .letter { color: inherit; }
  .verdict, .verdict.poor { border: 1px solid; background: none; }
  button { display: none; }
}
