.hero {
  display: grid;
  grid-template-columns: repeat(auto-fit, minmax(min(24rem, 100%), 1fr));
  align-items: center;
  gap: 1.25rem;
  padding-block: 1rem;
}

h1 {
  font-size: clamp(2rem, 4.5vw, 3.2rem);
  line-height: 1.05;
}

.lead {
  color: var(--muted-foreground);
  font-size: 1.1rem;
}

.pictures {
  display: grid;
  grid-template-columns: 1fr 1fr;
  gap: 0.6rem 0.75rem;
  margin: 0;
  padding: 0;
  list-style: none;
}

.pictures li {
  display: grid;
  gap: 0.2rem;
  margin: 0;
}

.columns {
  align-items: stretch;
  gap: 1.25rem;
}

.drills {
  display: grid;
  gap: 0.5rem;
}

.drills button {
  display: flex;
  align-items: center;
  justify-content: space-between;
  padding: 0.6rem 0.9rem;
  border: 1px solid var(--border);
  border-radius: var(--radius);
  text-align: start;
}

.drills button:hover {
  border-color: var(--primary);
}

.drills small {
  display: block;
}

/* On a phone, a shift's buttons go under its name. */
.list li {
  flex-wrap: wrap;
}

.list li > div {
  flex-basis: 14rem;
}
