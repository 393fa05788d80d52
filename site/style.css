@import "stet/look";

@palette { color: #1f6fb2; gray: cool }

:root {
  --font-heading: "Iowan Old Style", "Palatino Linotype", Georgia, "Liberation Serif", serif;
  --font-figures: ui-monospace, "SF Mono", Menlo, Consolas, "DejaVu Sans Mono", monospace;
  --ink: #101c2b;
  --sky: #75aadb;
  --good: light-dark(#17714b, #6fd6a4);
  --good-wash: light-dark(#e4f5ec, #12301f);
  --caution: light-dark(#96560a, #f3bb62);
  --caution-wash: light-dark(#fff1d8, #3a2a0e);
  --bad: light-dark(#b3261e, #ff9c94);
  --bad-wash: light-dark(#fdeae8, #3d1715);
}

h1,
h2 {
  font-family: var(--font-heading);
  letter-spacing: 0;
}

h2 {
  font-size: 1.3rem;
  overflow-wrap: anywhere;
}

.eyebrow {
  color: var(--muted-foreground);
  font-size: 0.75rem;
  font-weight: 600;
  letter-spacing: 0.08em;
  text-transform: uppercase;
}

/* A tray's code looks like the label that's stuck on it. */
.code {
  padding: 0.1em 0.45em;
  border-radius: 0.3em;
  background: var(--foreground);
  color: var(--background);
  font-family: var(--font-figures);
  font-size: 0.85em;
  font-weight: 700;
  print-color-adjust: exact;
}

@media screen {
  html,
  body {
    background: light-dark(#eef2f6, #0b1119);
  }
}

[data-color="mixed"] { --stone: #c5d8e8 }
[data-color="white"] { --stone: #f4faff }
[data-color="cape"] { --stone: #f3e29a }
[data-color="brown"] { --stone: #c79a6b }
[data-color="gray"] { --stone: #a3a9b0 }
[data-color="fancy"] { --stone: #f0a9c4 }

/* The tables have up to eight columns, which have to fit across a sheet. */
@media print {
  /* The smallest type is a tray's code, and this keeps it over 7 points. */
  html {
    font-size: max(100%, 12pt);
  }

  main th,
  main td {
    min-width: 0;
    padding-inline: 0.3rem;
    font-size: 0.7rem;
    white-space: normal;
  }

  main tr {
    break-inside: avoid;
  }

  /* What someone typed can be any length, and one word that's too wide would shrink every sheet. */
  main td.typed,
  main hgroup {
    min-width: 4rem;
    overflow-wrap: anywhere;
  }
}
