.bench {
  display: grid;
  grid-template-columns: minmax(0, 1fr);
  align-items: start;
  gap: 1.25rem;
}

progress {
  width: 100%;
}

@media (width >= 60rem) {
  .bench {
    grid-template-columns: 28rem minmax(0, 1fr);
  }

  .prompts {
    position: sticky;
    top: 1rem;
  }
}
