.listing, .listing ul { display: grid; gap: 0.6rem; align-content: start }
.listing { padding-top: 0.9rem; border-top: 1px solid var(--rule) }
.listing ul { padding: 0; list-style: none }

.book-link {
  position: relative;
  display: inline-flex;
  gap: 0.7rem;
  align-items: center;
  border-radius: var(--radius);
  color: var(--foreground);
  text-decoration: none;
}

.book-title { font-weight: 600; text-decoration: underline 1px var(--line) }

/* This comma is for the ear alone. */
.pause { opacity: 0; white-space: pre-wrap }

.book-link:hover .book-title { color: var(--line); text-decoration-thickness: 3px }

.token {
  display: grid;
  flex: none;
  place-items: center;
  width: 2.3rem;
  height: 2.3rem;
  border: 2px solid var(--line);
  border-radius: 50%;
  background: var(--panel);
  color: var(--line);
}

.token :global(svg) { width: 55%; height: 55% }

[data-standing="heard"] .token { background: var(--line); color: var(--panel) }
[data-standing="unrecorded"] .token { border: 2px dashed; color: var(--muted-foreground) }
[data-standing="spoiler"] .token { border-color: var(--caution); background: var(--caution-wash); color: var(--caution) }

.tag {
  display: inline-block;
  padding: 0 0.5em;
  border: 1px solid;
  border-radius: 1em;
  font-size: 0.85rem;
  white-space: nowrap;
}

.tag-heard, .tag-begun { color: var(--line) }
.tag-unrecorded, .tag-set_aside { border-style: dashed; color: var(--muted-foreground) }
.tag-next { border-color: var(--line); background: var(--line); color: var(--panel); font-weight: 600 }
.book-link:has(.tag-next) .token { box-shadow: 0 0 0 2px var(--panel), 0 0 0 5px var(--line) }
.tag-spoiler { background: var(--caution-wash); color: var(--caution) }

.note { margin: -0.25rem 0 0 3rem; color: var(--muted-foreground) }
