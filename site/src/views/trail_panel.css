nav { display: grid; gap: 0.6rem }
ol { margin-top: 0.4rem; padding: 0; list-style: none }
li { position: relative; margin: 0; padding: 0 0 0.6rem 1.6rem; line-height: 1.35 }
.muted { font-size: 0.95rem }

li::before {
  content: "";
  position: absolute;
  top: 0.25rem;
  left: 0;
  width: 0.9rem;
  height: 0.9rem;
  border: 2px solid var(--primary-text);
  border-radius: 50%;
}

li:not(:last-child)::after {
  content: "";
  position: absolute;
  inset: 1.15rem auto -0.25rem calc(0.45rem - 1px);
  border-left: 2px solid var(--primary-text);
}

li.here::before { background: var(--primary-text) }
li.here a { color: var(--foreground); font-weight: 700; text-decoration: none }
li.here::after, li.ahead::after { border-left-style: dotted }
