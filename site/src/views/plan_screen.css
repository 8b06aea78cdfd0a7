ol { padding: 0; list-style: none }

.entry {
  display: flex;
  flex-wrap: wrap;
  gap: 0.6rem 1.5rem;
  align-items: start;
  margin: 0;
  padding: 1rem 0;
  border-top: 1px solid var(--rule);
}

.entry > div { display: grid; flex: 1 1 20rem; gap: 0.5rem; min-width: 0 }
.title { display: flex; gap: 0.6rem; align-items: center }
.position { flex: none; font: 700 1.35rem var(--font-heading) }
