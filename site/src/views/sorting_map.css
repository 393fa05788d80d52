/* The padding keeps the zoom buttons off the last card. */
svg {
  display: block;
  width: 100%;
  margin-inline: auto;
  padding-bottom: 2.6rem;
}

[data-tone] {
  --edge: light-dark(#9fb0c2, #526479);
  --wash: var(--card);
  --words: var(--foreground);
}

[data-tone="emptied"] { --wash: var(--muted); --words: var(--muted-foreground) }
[data-tone="current"] { --edge: var(--primary); --wash: var(--primary); --words: var(--primary-foreground) }
/* A sealed tray isn't green, since that would suggest that it agrees. */
[data-tone="sealed"] { --edge: var(--sky); --wash: light-dark(#dfeefb, #142b42) }
[data-tone="done"] { --edge: var(--good); --wash: var(--good-wash) }
[data-tone="flagged"] { --edge: var(--caution); --wash: var(--caution-wash) }
[data-tone="wrong"] { --edge: var(--bad); --wash: var(--bad-wash) }

.line {
  fill: none;
  stroke: var(--edge);
  stroke-width: 2;
}

rect {
  fill: var(--wash);
  stroke: var(--edge);
  stroke-width: 1.25;
}

text {
  fill: var(--words);
  font-size: 14px;
}

tspan {
  font-weight: 700;
}

.detail {
  font-size: 13px;
}

.gem {
  fill: var(--stone);
  stroke: #4a5a6c;
  stroke-width: 0.75;
}

/* A map can be zoomed, and can be far larger than a sheet. So a table is printed in its place. */
@media print {
  .map {
    display: none;
  }
}
