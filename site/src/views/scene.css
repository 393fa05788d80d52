svg {
  display: block;
  width: 100%;
  max-height: 12rem;
  border-radius: var(--radius);
  background: radial-gradient(ellipse at 50% 0, #34516f, var(--ink) 80%);
}

.glass { fill: #ffffff14; stroke: #ffffff59 }
.steel { fill: #9dadbe }
.casing { fill: #e9eef3 }
.screen { fill: #0a131e }
.seal { fill: var(--sky) }
.stripe { stroke: var(--ink); stroke-width: 5 }

.stone {
  fill: var(--stone);
  stroke: #4a5a6c;
  stroke-linejoin: round;
}

.edges {
  fill: none;
  stroke-opacity: 0.45;
}

.guide .stone {
  fill: none;
  stroke-dasharray: 2 2;
}

.display {
  fill: #9fe3ff;
  font: 600 20px var(--font-figures);
  text-anchor: end;
}

.number {
  fill: var(--ink);
  font: 700 17px var(--font-figures);
  text-anchor: middle;
}
