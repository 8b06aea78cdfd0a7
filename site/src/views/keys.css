aside { padding-top: 0.75rem; border-top: 1px solid var(--rule) }

@media (hover: none) {
  aside { display: none }
}

.all-keys { width: 40rem }
.all-keys :global(dl) { display: block; columns: 16rem; column-gap: 2rem }
.all-keys :global(dl > *) { break-inside: avoid }
