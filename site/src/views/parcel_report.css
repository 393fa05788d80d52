@media (width < 52rem) {
  .stats dd {
    font-size: 1.05rem;
  }
}

h3 {
  break-after: avoid;
}

@media screen {
  .printed-log {
    display: none;
  }
}
