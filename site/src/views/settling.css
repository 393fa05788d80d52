.prospect,
.settling {
  margin-top: 0.75rem;
}

.settling button:not(.primary) {
  background: var(--card);
  box-shadow: 0 0 0 1px var(--border);
}

@media print {
  .settling {
    display: none;
  }
}
