.chart { font-size: 0.9em; font-weight: 600; line-height: 1.3; }
.x-title { text-align: right; }

svg { display: block; width: 100%; height: auto; font-weight: 400; }
line { stroke: light-dark(#d5dde2, #24394a); stroke-width: 0.3; }
rect { fill: none; stroke: light-dark(#4a5a66, #8aa3b5); stroke-width: 0.4; }
text { fill: currentColor; }
.x-number { text-anchor: middle; }
.y-number { text-anchor: end; dominant-baseline: central; }
.dots { fill: none; stroke: light-dark(#06394a, #6ff0dd); stroke-linecap: round; }
