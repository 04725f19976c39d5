/* The plot is the color of deep water in both light and dark mode. */
.plot {
  grid-area: plot;
  overflow: hidden;
  border-radius: 1rem;
  background: #051a2c;
  color: #a5c4db;
  box-shadow: 0 1rem 2.5rem -1rem #051a2c99, 0 0 0 1px #ffffff1a;
  container-type: inline-size;
}

.figures { display: flex; flex-wrap: wrap; gap: 0.25rem 0.5rem; margin: 0; padding: 0.7rem 0.5rem; }
.figures div { flex: 1; text-align: center; white-space: nowrap; }
.figures dt { color: inherit; font-size: clamp(0.65rem, 2.2cqi, 1rem); font-weight: 400; }
.figures dd {
  margin: 0;
  color: white;
  font-size: clamp(1rem, 4.4cqi, 2.2rem);
  font-variant-numeric: tabular-nums;
  font-weight: 600;
  line-height: 1.2;
}

.sea { position: relative; }
canvas { display: block; width: 100%; height: auto; cursor: crosshair; touch-action: none; }

.labels { position: absolute; inset: 0; font-size: clamp(0.65rem, 2cqi, 0.95rem); pointer-events: none; user-select: none; }
.labels span { position: absolute; }
.x-tick { bottom: 0.3em; translate: -50% 0; }
.y-tick { left: 0.8em; translate: 0 50%; }
.x-name { right: 0.9em; bottom: 1.8em; font-weight: 600; }
.y-name { top: 0.6em; left: 0.8em; font-weight: 600; }
.invitation { top: 50%; left: 50%; padding: 0.4em 1em; border-radius: 2em; background: #051a2cd9; color: #ffcd66; font: italic 1.8em var(--font-heading); translate: -50% -50%; }
.dot-count { top: 0.6em; right: 0.9em; color: #6ff0dd; font-weight: 600; }
