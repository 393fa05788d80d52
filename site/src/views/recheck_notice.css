section {
  border-top: 4px solid var(--doubt);
  font-size: 1rem;
}

.eyebrow {
  color: var(--doubt);
}

h2 {
  font-size: 1.6rem;
}

button {
  min-height: 2.8rem;
  width: 100%;
  font-size: 1rem;
}
