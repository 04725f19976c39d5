.report {
  display: flex;
  flex-direction: column;
  gap: 0.45rem;
  min-height: 11.5rem;
  padding: 0.9rem 1rem;
  border-radius: 0.8rem;
  background: var(--card);
  box-shadow: 0 0 0 1px var(--border);
  overflow-wrap: anywhere;
  transition: background-color 0.3s;
}

.good { background: light-dark(#ddf3e8, #11302a); }
.rough { background: light-dark(#fcefcf, #362b10); }
.poor { background: light-dark(#fde2dd, #3d1b1b); }

@media (max-width: 60rem) {
  .report { min-height: 8.7rem; }
}

p { margin: 0; }
.tally { font-variant-numeric: tabular-nums; font-weight: 600; }
.buttons { display: flex; margin: auto -0.5rem -0.4rem; }
