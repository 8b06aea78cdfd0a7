label { gap: 0.7rem; font-size: 1em; font-weight: 600 }
input { width: 1.4rem; height: 1.4rem }
.note { margin-left: 2.1rem; color: var(--muted-foreground) }
