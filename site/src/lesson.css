.lesson {
  grid-area: lesson;
  display: grid;
  grid-template-columns: repeat(auto-fit, minmax(14rem, 1fr));
  gap: 2rem 3rem;
  margin-top: 2.5rem;
}

p { margin: 0.4rem 0 0; color: var(--muted-foreground); font-size: 0.95rem; line-height: 1.55; }
svg { width: 10rem; height: auto; margin-bottom: 0.6rem; }
ellipse, path { fill: none; stroke: var(--muted-foreground); stroke-linecap: round; }
circle { fill: var(--primary-text); }
.dashed { stroke-dasharray: 1.5 3; }

@property --turn { syntax: "<angle>"; inherits: false; initial-value: 0deg; }
@keyframes orbit { to { --turn: 360deg; } }

.orbiting {
  translate: calc(48px * cos(var(--turn))) calc(24px * sin(var(--turn)));
  animation: orbit 6s linear infinite;
}

@media (prefers-reduced-motion: reduce) {
  .orbiting { animation-play-state: paused; }
}
