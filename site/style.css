@import "stet/look";

@palette { color: #0b7285 }

:root {
  --radius: 0.6rem;
  --font-heading: "Iowan Old Style", "Palatino Linotype", Georgia, serif;

  /* The plot is as large as it can be while all of it fits in the window. */
  --plot-width: clamp(24rem, 100dvh - 11rem, 60rem);
}

body { background: light-dark(#f6f3ec, #0c141b); }

main {
  display: grid;
  grid-template:
    "masthead masthead masthead"
    "controls plot gallery"
    "lesson lesson lesson"
    / min(19rem, 25vw) minmax(0, var(--plot-width)) min(16rem, 21vw);
  gap: 1rem 1.5rem;
  align-items: start;
  justify-content: center;
  padding: 1.1rem 1.25rem 3rem;
}

.masthead { grid-area: masthead; display: flex; flex-wrap: wrap; gap: 0.2rem 1.5rem; align-items: baseline; justify-content: space-between; }
.masthead h1 { margin: 0; font-size: clamp(1.4rem, 5vw, 2.2rem); }
.masthead em { color: var(--primary-text); }
.masthead p { margin: 0; color: var(--muted-foreground); }

h2 { margin: 0; font-size: 1.2rem; }
/* A question's detail is pulled up into its heading's margin. */
dialog.confirm h2 { margin-bottom: 1rem; }

.step button:not(.primary, .ghost, .plain) { box-shadow: inset 0 0 0 1px light-dark(#0b728533, #ffffff14); }

.steps { grid-area: controls; display: grid; gap: 1rem; }
.results { grid-area: gallery; display: grid; gap: 1rem; }
.step { display: grid; grid-template-columns: minmax(0, 1fr); gap: 0.55rem; padding-top: 0.8rem; border-top: 1px solid var(--border); }
.step header { min-height: 2rem; display: flex; gap: 0.2rem; align-items: center; }
.step header h2 { flex: 1; }
.pair { display: flex; gap: 0.4rem; }
.pair > :first-child { flex: 1; min-width: 0; }
.pairs { height: 14rem; font-family: ui-monospace, monospace; field-sizing: fixed; }
.step p { margin: 0; }

@media screen {
  :root:has(.class-sheet) { overflow: hidden; }
}

@media print {
  body:has(.class-sheet) { background: white; }
  main:has(.class-sheet) { display: block; padding: 0; }
  main:has(.class-sheet) > :not(.class-sheet), main:has(.class-sheet) .toasts { display: none; }
}

/* While a class is guessing, anything but the sheet could name a picture, and even a toast does. */
.guessing > :not(.class-sheet), .guessing .toasts { visibility: hidden; }

@media (max-width: 60rem) {
  main { grid-template: "masthead masthead" "controls plot" "controls gallery" 1fr "lesson lesson" / 18rem minmax(0, var(--plot-width)); }
}

/* On a phone, the main button and the report come straight after the plot. */
@media (max-width: 46rem) {
  main { display: flex; flex-direction: column; align-items: stretch; padding-inline: 0.75rem; }
  .steps, .results { display: contents; }
  .masthead, #stage { order: -3; }
  .coaxing-step { order: -2; padding-top: 0; border-top: 0; }
  .report { order: -1; }
  .data-step, .lesson { order: 1; }
}
