.summary {
  display: grid;
  grid-template-columns: minmax(0, 1fr) minmax(0, 18rem);
  gap: 2rem;
  align-items: start;
}

.summary-words { display: grid; gap: 1rem }

.lead-in {
  display: block;
  margin-bottom: 0.25rem;
  color: var(--primary-text);
  font: italic 400 1.5rem var(--font-heading);
  letter-spacing: 0;
}

.facts { color: var(--muted-foreground) }
.blurb { font: 1.4rem / 1.35 var(--font-heading) }

.spoiler-warning {
  display: flex;
  gap: 0.75rem;
  padding: 0.8rem 1rem;
  border: 2px solid var(--caution);
  border-radius: var(--radius);
  background: var(--caution-wash);
  font-weight: 600;
}

.spoiler-warning :global(svg) { flex: none; width: 1.5rem; height: 1.5rem; color: var(--caution) }

@media (width < 46rem) {
  .summary { grid-template-columns: minmax(0, 1fr); gap: 1.25rem }
  .summary > :global(.cover) { order: -1; width: 11rem }
}
