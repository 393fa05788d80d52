section {
  border-top: 4px solid var(--bad);
}

h2 {
  outline: none;
  scroll-margin-top: 18rem;
  font-size: 1.6rem;
}

form {
  max-width: none;
}

.primary {
  min-height: 2.8rem;
  width: 100%;
  font-size: 1rem;
}

/* A shift that stopped early may have dozens of trays here, so they go side by side. */
.due :global(.list) {
  display: grid;
  grid-template-columns: repeat(auto-fit, minmax(11rem, 1fr));
  column-gap: 1rem;
  overflow-wrap: anywhere;
}

.due :global(li) {
  padding-block: 0.3rem;
  border: none;
}
