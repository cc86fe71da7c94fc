.match {
  display: grid;
  justify-items: start;
  gap: 0.6rem;
  padding-top: 0.9rem;
  border-top: 1px solid var(--border);
}
