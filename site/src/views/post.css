h2 small { font-size: 0.95rem; font-weight: 400; font-style: italic; color: var(--faded); }
ul { margin: 0.4rem 0 0; padding: 0; list-style: none; }
p { margin: 0; }
q { font-style: italic; }
button { margin-top: 0.25rem; border: 1px solid var(--rule); background: var(--sheet); }
button[aria-pressed="true"] { background: #f3dfa6; box-shadow: inset 0 0 0 1px var(--ink); }

.letter, .letters li { display: flex; gap: 0.6rem; font-size: 0.95rem; line-height: 1.3; }
.letter :global(svg), .letters :global(svg) { flex: none; margin-top: 0.1rem; color: #8a3020; }
.letter { padding: 0.55rem 0.75rem; border: 1px dashed #8a302080; border-radius: 4px; background: var(--sheet); }
.letter q ~ b { display: block; }

.letters li { padding: 0.4rem 0; border-top: 1px solid var(--rule); }
.letters b { font-weight: 500; }
.letters li small { display: block; font-size: 0.85rem; color: var(--faded); }
.answered b, .letters .answered :global(svg) { color: #26633a; }

.shelf ul { display: grid; grid-template-columns: repeat(5, minmax(0, 1fr)); row-gap: 0.5rem; }
.shelf li { display: grid; align-content: start; justify-items: center; font-size: 0.8rem; text-align: center; }
.shelf :global(canvas) { width: 3.2rem; height: auto; }
.shelf b { width: 100%; padding-top: 0.15rem; border-top: 5px solid #6d4e31; }
.shelf li small { max-width: 3.1rem; font-size: 0.75rem; line-height: 1.1; color: var(--faded); }
