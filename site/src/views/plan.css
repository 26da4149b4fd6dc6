.plan { margin-top: 0.6rem; padding: 0.25rem 0.75rem 0.55rem; border: 1px solid var(--rule); border-radius: 8px; background: #f3dfa655; font-size: 0.95rem; }
header { display: flex; align-items: center; }
header button { flex: none; }
h2 { margin: 0 auto 0 0; }
.next { flex: 1; margin-left: 1.5rem; font-style: italic; }
h3 { grid-column: 1 / -1; margin: 0; font-size: inherit; line-height: 1.25; overflow-wrap: anywhere; }
p { margin: 0 0 0.2rem; line-height: 1.3; }
small { font-size: 0.85rem; line-height: 1.2; color: var(--faded); }
.step + .step { margin-top: 0.4rem; }

ol { display: grid; grid-template-columns: repeat(auto-fill, minmax(13.5rem, 1fr)); gap: 0.4rem; margin: 0; padding: 0; list-style: none; }
li { display: grid; grid-template-columns: minmax(0, 1fr) auto; align-content: start; column-gap: 0.3rem; margin: 0; padding: 0.25rem 0.4rem 0.3rem 0.55rem; border: 1px solid var(--rule); border-radius: 8px; background: var(--sheet); }
li button { grid-area: 2 / 2 / 4; align-self: end; }

/* This keeps its line when it's empty, so that nothing moves as a pair is sown. */
.notes { display: flex; flex-wrap: wrap; align-items: center; gap: 0 0.25rem; min-height: 1.1rem; }
.notes span { padding: 0 0.35rem; border-radius: 1rem; color: var(--ink); background: #f3dfa6; }
.certain { display: inline-flex; align-items: center; gap: 0.2rem; color: #26633a; }

/* The next pair's dish has a line of its own here, so that the buttons stay put as its words change. */
@media (max-width: 50rem) {
  header { flex-wrap: wrap; }
  h2 { flex: 1; }
  .next { order: 1; flex-basis: 100%; margin: 0 0 0.2rem; }
}
