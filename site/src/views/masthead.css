header {
  display: flex;
  flex-wrap: wrap;
  gap: 0.25rem 1.5rem;
  align-items: center;
  padding: 0.6rem var(--gutter);
  background: #15282c;
  color: #fdf6e6;
}

.name { display: flex; gap: 0.6rem; align-items: center; font: 700 1.35rem var(--font-heading) }
.name :global(svg) { width: 1.5rem; height: 1.5rem; color: #e9b44c }

nav { display: flex; flex-wrap: wrap }

a { padding: 0.55rem 0.75rem; border-radius: var(--radius); color: inherit; text-decoration: none }
nav a:hover { background: #fff2 }
a[aria-current] { text-decoration: underline 3px #e9b44c; text-underline-offset: 0.5em }
header :focus-visible { outline-color: #fdf6e6; outline-offset: 0 }

.skip { position: absolute; top: 0.6rem; z-index: 1; background: #e9b44c; color: #15282c; font-weight: 700 }
.skip:not(:focus) { top: -10rem }

.tools { display: flex; flex-wrap: wrap; gap: 0.5rem }
button { border: 1px solid #fdf6e680; background: none; color: inherit }
button:hover { background: #fff2 }
button[aria-pressed="true"] { background: #e9b44c; color: #15282c }

@media (width >= 66rem) {
  .tools { margin-left: auto }
}
