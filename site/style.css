@import "stet/look";

@palette { color: #14606b; gray: warm }

:root {
  --font-size: 1.0625rem;
  --font-heading: "Iowan Old Style", "Palatino Linotype", Palatino, Georgia, "Liberation Serif", serif;
  --radius: 8px;
  --gutter: max(1.25rem, (100vw - 74rem) / 2);
  --paper: light-dark(#faf5ea, #1a1713);
  --panel: light-dark(#fffdf8, #25211b);
  --rule: light-dark(#d9cfba, #484034);
  --caution: light-dark(#844400, #f3bd5e);
  --caution-wash: light-dark(#fdebc4, #3a2a10);
}

/* Each series has an ink for its covers, and a line color that can be seen against the paper. */
.ink-sea { --ink: #14606b; --line: light-dark(#14606b, #62bfcb) }
.ink-brick { --ink: #a5401f; --line: light-dark(#a5401f, #ee9474) }
.ink-night { --ink: #313e85; --line: light-dark(#313e85, #9aa7ef) }
.ink-plum { --ink: #7b2d5e; --line: light-dark(#7b2d5e, #de92c1) }
.ink-moss { --ink: #56621f; --line: light-dark(#56621f, #b3c268) }

html, body { background: var(--paper) }

h1 { font-size: clamp(2rem, 5vw, 3rem); line-height: 1.08; text-wrap: balance }
h2 { font-family: var(--font-heading); font-size: 1.5rem; letter-spacing: 0 }
h1, h2, h3, p, ul, ol { margin: 0 }

a { text-decoration: underline; text-underline-offset: 0.18em }
button, .button, select { min-height: 2.75rem }
button.link { text-align: start; white-space: normal }

/* The focus has to be easy to find for someone who has a little sight. */
:focus-visible { outline: 3px solid var(--foreground); outline-offset: 3px }
h1:focus-visible { outline-color: transparent; box-shadow: -0.6rem 0 var(--paper), -0.85rem 0 var(--primary-text) }

/* A heading is scrolled to with room below it, and below its warning, for the longest notice. An h2
   can be reached from further down, where a margin taller than the window would push it out. */
h1, #warning { scroll-margin-block: 0.4rem 16rem }
h1:has(+ #warning) { scroll-margin-bottom: 0 }
h2 { scroll-margin-block: 0.4rem min(16rem, 100dvh - 5rem) }

/* A small window has room for one low notice, so the newest hides the others unless they're errors. */
@media (width < 66rem), (height < 30rem) {
  .toasts { --toasts-inset: auto 0.25rem 0.25rem; width: auto; max-width: none }
  .toast[data-kind="info"] ~ .toast[data-kind="info"] { display: none }
}

@media (height < 30rem) {
  .toast { padding-block: 0.15rem }
  .toast button { min-height: 2rem }
}

@media (width < 28rem) {
  .toast { flex-wrap: wrap; justify-content: end; row-gap: 0 }
  .toast:has(button + kbd) > span { flex-basis: 100% }
}

.frame {
  display: grid;
  grid-template-columns: minmax(0, 1fr);
  gap: 2.5rem;
  align-items: start;
  padding: 1.5rem var(--gutter) 5rem;
}

/* state/focus.stet says why, at is_page_stretched. */
.frame.stretched { min-height: 1000rem }

.margin {
  display: grid;
  gap: 1rem;
  padding: 1.1rem;
  border: 1px solid var(--rule);
  border-radius: var(--radius);
  background: var(--panel);
}

@media (width >= 66rem) {
  .frame { grid-template-columns: minmax(0, 1fr) 17rem }
}

main { display: grid; grid-template-columns: minmax(0, 1fr); gap: 1.75rem; align-content: start }

.listings {
  display: grid;
  grid-template-columns: repeat(auto-fit, minmax(min(100%, 20rem), 1fr));
  gap: 1.75rem 2.5rem;
}

.intro { display: grid; gap: 0.9rem }
.blurb { font: 1.4rem / 1.35 var(--font-heading) }

.lead-in {
  display: block;
  margin-bottom: 0.25rem;
  color: var(--primary-text);
  font: italic 400 1.5rem var(--font-heading);
  letter-spacing: 0;
}
