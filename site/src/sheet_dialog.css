.class-sheet { overflow-wrap: anywhere; }

header { display: flex; flex-wrap: wrap; gap: 0.6rem 1.5rem; align-items: center; justify-content: space-between; margin-bottom: 0.8rem; }
h2 { margin: 0; font-size: clamp(1.3rem, 2.2vw, 2.4rem); outline: none; }
.tools { display: flex; flex-wrap: wrap; gap: 0.4rem; align-items: center; }
.decimal-note { max-width: 22rem; margin: 0 0.3rem; font-size: 0.85rem; line-height: 1.25; }

.ticks { display: flex; flex-flow: row wrap; gap: 0.4rem 1.2rem; margin: 0 0 0.8rem; }
.ticks legend { float: left; width: auto; margin: 0; }
.ticks p { flex-basis: 100%; margin: 0; }
.alert { margin: 0 0 0.8rem; }

.panels { display: grid; grid-template-columns: repeat(auto-fill, minmax(min(max(17rem, 21vw), 100%), 1fr)); gap: 1rem; }

@media screen {
  .class-sheet { inset: 0; width: 100%; max-width: none; height: 100%; max-height: none; margin: 0; padding: 1rem; border: 0; border-radius: 0; }
}

@media print {
  .class-sheet { padding: 0; color-scheme: light; color: black; background: white; }
  .tools, .ticks { display: none; }
  h2 { font-size: 16pt; }
  .panels { display: block; orphans: 1; widows: 1; }
}
