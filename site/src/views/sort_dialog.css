.source {
  display: flex;
  align-items: center;
  padding: 0.45rem 0.7rem;
  border: 1px solid var(--border);
  border-radius: var(--radius);
}

.source:has(:checked) {
  border-color: var(--primary);
}

.draft {
  display: grid;
  grid-template-columns: 2.6rem repeat(4, minmax(0, 1fr)) auto;
  align-items: center;
  gap: 0.5rem;
}

.draft .code {
  text-align: center;
}

@media (width < 36rem) {
  .draft {
    grid-template-columns: 2.6rem repeat(2, minmax(0, 1fr)) auto;
    margin-bottom: 0.6rem;
  }

  .stones {
    grid-column: 2;
  }
}
