form {
  gap: 0.8rem;
  max-width: none;
}

h2 {
  font-size: 1.6rem;
}

.steps {
  display: grid;
  grid-template-columns: repeat(4, 1fr);
  gap: 0.4rem;
  margin: 0;
  padding: 0;
  list-style: decimal inside;
}

.steps li {
  margin: 0;
  padding-top: 0.35rem;
  border-top: 4px solid var(--border);
  color: var(--muted-foreground);
  transition: border-color 0.25s;
}

.steps .done {
  border-color: var(--sky);
}

.steps [aria-current] {
  border-color: var(--primary);
  color: var(--foreground);
  font-weight: 700;
}

/* This has room for two lines, so the field stays put from one step to the next. */
#instruction {
  min-height: 2lh;
  font-size: 1rem;
}

label {
  margin-bottom: -0.4rem;
  font-weight: 600;
}

.input,
input {
  height: auto;
  max-width: none;
}

input {
  font: 600 1.9rem var(--font-figures);
  padding-block: 0.35rem;
}

.row button {
  min-height: 2.8rem;
  font-size: 1rem;
}

.primary {
  flex: 1;
}
