h3 {
  break-after: avoid;
}

/* These widths put the totals' stones and carats under the trays'. */
section :global(table) {
  table-layout: fixed;
}

section :global(.trays th:nth-child(1)),
section :global(.totals th:nth-child(2)) {
  width: 10%;
}

section :global(.trays th:nth-child(2)),
section :global(.totals th:nth-child(1)) {
  width: 24%;
}

section :global(th:nth-child(3)),
section :global(th:nth-child(4)) {
  width: 14%;
}

section :global(.trays th:nth-child(5)) {
  width: 7.5rem;
}

section :global(td) {
  white-space: normal;
  overflow-wrap: anywhere;
}

section :global(.totals tbody tr:last-child td) {
  font-weight: 700;
}
