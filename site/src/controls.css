.stencils { display: grid; grid-template-columns: repeat(4, 1fr); gap: 0.4rem; }
.stencils button { height: auto; padding: 0.4rem; color: var(--primary-text); }
.stencils svg { width: 2.5rem; height: 2.5rem; }
polyline { fill: none; stroke: currentColor; stroke-width: 0.17; stroke-linecap: round; stroke-linejoin: round; }

.word { display: grid; grid-template-columns: minmax(0, 1fr) auto; gap: 0.4rem; }
.next { height: 2.9rem; font-size: 1.05rem; }
