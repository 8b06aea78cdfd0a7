aside { padding-top: 0.75rem; border-top: 1px solid var(--rule) }

@media (hover: none) {
  aside { display: none }
}
