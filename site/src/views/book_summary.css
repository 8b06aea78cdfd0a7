.summary {
  display: grid;
  grid-template-columns: minmax(0, 1fr) minmax(0, 18rem);
  gap: 2rem;
  align-items: start;
}

.facts { color: var(--muted-foreground) }

.spoiler-warning {
  display: flex;
  gap: 0.75rem;
  padding: 0.8rem 1rem;
  border: 2px solid var(--caution);
  border-radius: var(--radius);
  background: var(--caution-wash);
  font-weight: 600;
}

.spoiler-warning :global(svg) { flex: none; width: 1.5rem; height: 1.5rem; color: var(--caution) }

@media (width < 46rem) {
  .summary { grid-template-columns: minmax(0, 1fr); gap: 1.25rem }
  .summary > :global(.cover) { order: -1; width: 11rem }
}
