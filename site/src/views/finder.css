/* The height is fixed so that the field stays put as the list gets shorter. */
.intro { display: flex; flex-direction: column; height: min(30rem, 75dvh) }
.intro :global([role="listbox"]) { grid-auto-rows: max-content; min-height: 0; overflow-y: auto }
.intro :global([role="option"]) { width: auto; padding-block: 0.25rem; text-align: start; white-space: normal }
.intro :global([aria-selected="true"]) { background: var(--primary); color: var(--primary-foreground) }

/* A notice at the bottom would cover the names, so it's cut to one line at the top. */
@media (width < 66rem), (height < 30rem) {
  .finder :global(.toasts) { --toasts-inset: -0.25rem 0.25rem auto }
  .finder :global(.toast[data-kind="info"]) { flex-wrap: nowrap }
  .finder :global(.toast[data-kind="info"] > span) { overflow: hidden; text-overflow: ellipsis; white-space: nowrap }
}

/* In a short window the dialog takes all the room there is, and leaves most of it to the names. */
@media (height < 30rem) {
  .finder { width: 40rem; max-width: calc(100% - 0.5rem); max-height: none; margin: auto; padding: 0.4rem 0.75rem }
  .intro { gap: 0.3rem; height: calc(100dvh - 1.5rem) }
  .intro :global(button) { min-height: 2rem }

  /* The notice lies over the heading here, and stops short of Close. */
  .finder :global(.toasts) { --toasts-inset: -0.25rem max(6.5rem, 50% - 13.5rem) auto 0.25rem }
}
