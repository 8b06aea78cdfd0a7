section {
  container-type: inline-size;
  display: flex;
  flex-wrap: wrap;
  gap: 0.9rem;
  padding-top: 0.9rem;
  border-top: 1px solid var(--rule);
}

h2 { width: 100% }

.line {
  flex: 1 1 100%;
  min-width: 0;
  padding: 0.9rem 1.1rem;
  border: 1px solid var(--rule);
  border-radius: var(--radius);
  background: var(--panel);
}

h3, h3 :global(a) { color: var(--line); font: 700 1.2rem var(--font-heading) }
ul { display: grid; gap: 0.6rem 0; margin-top: 0.6rem; padding: 0; list-style: none }
li { position: relative; margin: 0 }
.volume { color: var(--muted-foreground); font-size: 0.85rem; line-height: 1.5rem; white-space: nowrap }

@container (width < 42rem) {
  li { display: flex; gap: 0.5rem; align-items: center; justify-content: space-between }
  .volume { order: 1 }
}

@container (width >= 42rem) {
  .line { flex-basis: auto }
  ul { grid-auto-flow: column; grid-auto-columns: minmax(0, 10rem) }
  .volume { margin-bottom: 0.3rem }
  li :global(.pause)::after { content: "\A"; white-space: pre }
  li :global(.tag) { margin-top: 0.2rem }
  li { padding-right: 0.5rem }
  li :global(a.book-link) { flex-direction: column; gap: 0.3rem; align-items: start; line-height: 1.35 }

  .joined li:not(:last-child)::before {
    content: "";
    position: absolute;
    inset: 2.8rem -0.2rem auto 2rem;
    border-top: 0.3rem solid var(--line);
  }
}
