header {
  justify-content: space-between;
}

h1 {
  font-size: 2rem;
}

.buttons :global(:is(button, .button):not(.primary, .ghost)) {
  background: var(--card);
  box-shadow: 0 0 0 1px var(--border);
}

@media print {
  .buttons {
    display: none;
  }
}
