section {
  border-top: 4px solid var(--caution);
  font-size: 1rem;
}

.eyebrow {
  color: var(--caution);
}

h2 {
  font-size: 1.6rem;
}

button {
  min-height: 2.8rem;
  width: 100%;
  font-size: 1rem;
}
