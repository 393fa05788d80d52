header {
  justify-content: space-between;
}

h1 {
  font-size: 2rem;
}

@media print {
  .buttons {
    display: none;
  }
}
