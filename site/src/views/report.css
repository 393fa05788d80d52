.signatures {
  display: none;
}

@media print {
  .signatures {
    display: flex;
    gap: 3rem;
    padding-top: 3rem;
    break-inside: avoid;
  }

  .signatures p {
    flex: 1;
    border-top: 1px solid;
  }
}
