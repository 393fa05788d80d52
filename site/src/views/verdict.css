.verdict {
  --tone: var(--bad);
  display: flex;
  gap: 1rem;
  padding: 1.25rem;
  border: 1px solid var(--tone);
  border-radius: var(--radius);
  outline: none;
  scroll-margin-top: 14rem;
  background: var(--bad-wash);
  font-size: 1rem;
}

.balanced {
  --tone: var(--good);
  background: var(--good-wash);
}

.unsigned {
  --tone: var(--caution);
  background: var(--caution-wash);
}

.emblem {
  flex: none;
  width: 2.75rem;
  height: 2.75rem;
  color: var(--tone);
}

.verdict h2 {
  margin-bottom: 0.25rem;
  color: var(--tone);
  font-size: 1.7rem;
}

ul {
  margin: 0.6rem 0 0;
}

.verdict ul {
  font-weight: 600;
}

.slip {
  margin-top: 0.6rem;
  border: 1px solid var(--caution);
  font-weight: 600;
}

.signed {
  margin-top: 0.6rem;
}

.note {
  white-space: pre-line;
}

p,
li {
  overflow-wrap: anywhere;
}

.sorters h2 {
  margin-bottom: 0.5rem;
}
