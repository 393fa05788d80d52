.columns {
  --column-width: 7rem;
  gap: 1rem;
}

.form-dialog {
  width: 40rem;
  max-width: calc(100vw - 1.5rem);
}

.trays {
  display: grid;
  gap: 0.375rem;
}
