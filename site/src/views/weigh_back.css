.bench {
  display: grid;
  grid-template-columns: minmax(0, 1fr);
  align-items: start;
  gap: 1.25rem;
}

.overview {
  display: flex;
  flex-direction: column;
  gap: 0.75rem;
}

progress {
  width: 100%;
}

@media screen and (width >= 60rem) {
  .bench {
    grid-template-columns: 28rem minmax(0, 1fr);
  }

  .prompts,
  .overview {
    position: sticky;
    top: 1rem;
  }

  /* The maps scroll by themselves, so the heading and any warning stay in view. */
  .overview {
    max-height: max(20rem, 100dvh - 11.5rem);
  }

  .maps {
    overflow-y: auto;
    scroll-padding-block: 4rem;
  }
}
