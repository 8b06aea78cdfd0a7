/* The height is fixed so that the field stays put as the list gets shorter. */
.intro { display: flex; flex-direction: column; height: min(30rem, 75dvh) }
.intro :global([role="listbox"]) { min-height: 0; overflow-y: auto }
.intro :global([role="option"]) { width: auto }
.intro :global([aria-selected="true"]) { background: var(--primary); color: var(--primary-foreground) }
