.bar,
main {
  padding-inline: max(1rem, (100% - 76rem) / 2);
}

.bar {
  display: flex;
  align-items: center;
  justify-content: space-between;
  padding-block: 0.7rem;
  border-bottom: 3px solid var(--sky);
  background: var(--ink);
}

.bar a {
  color: #fff;
}

.name {
  display: flex;
  align-items: center;
  gap: 0.5rem;
  font: 600 1.25rem var(--font-heading);
  text-decoration: none;
}

main,
.counting {
  gap: 1.25rem;
}

main {
  padding-block: 1.5rem 3rem;
}

@media print {
  .bar {
    display: none;
  }
}
