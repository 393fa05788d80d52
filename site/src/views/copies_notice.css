.copies {
  display: grid;
  gap: 0.4rem;
}

@media print {
  .copies a {
    display: none;
  }
}
