@media (width < 52rem) {
  .stats dd {
    font-size: 1.05rem;
  }
}
