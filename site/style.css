@import "stet/look";

@palette { color: #1b2750; gray: warm }

:root {
  --font-sans: "Iowan Old Style", "Palatino Linotype", Palatino, Georgia, serif;
  --font-heading: var(--font-sans);
  --font-size: 1rem;
  --paper: #efe6d2;
  --sheet: #fbf6e9;
  --rule: #d6c8a8;
  --ink: #221d24;
  --faded: #675a46;
}

html, main { background: var(--paper); color: var(--ink); }
main { max-width: 78rem; margin: 0 auto; padding: 0 1rem 1.5rem; }
dialog { background: var(--paper); }
h2 { font-size: 1.15rem; }

.masthead { display: flex; flex-wrap: wrap; align-items: center; gap: 0.25rem 2rem; padding: 0.6rem 0; }
.masthead h1 { margin: 0; font-size: 1.7rem; font-style: italic; font-weight: 500; }
.masthead [role="tablist"] { border: 0; box-shadow: none; }
[role="tabpanel"] { margin: 0; padding: 0; }

.desk { display: grid; grid-template-columns: minmax(0, 1fr) 23rem; gap: 1.25rem; margin-top: 0.75rem; align-items: start; }

/* Otherwise a set that brings the page a scrollbar would move +4 sideways. A phone's takes no room. */
@media (min-width: 30rem) {
  html { scrollbar-gutter: stable; }
}

@media (max-width: 50rem) {
  main { padding-inline: 0.6rem; }
  .masthead { justify-content: space-between; column-gap: 0.5rem; }
  .masthead h1 { font-size: 1.2rem; }
  .desk { grid-template-columns: minmax(0, 1fr); }
}
