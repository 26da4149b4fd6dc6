.results { --background: var(--sheet); padding: 0.25rem 1.25rem 1.25rem; border: 1px solid var(--rule); border-radius: 4px 12px 12px 4px; background: var(--sheet); }
h2 { margin: 1rem 0 0.4rem; }
h3 { margin: 0.4rem 0 0; font-size: 1rem; }
h3 i { font-weight: 400; }
p { max-width: 52rem; margin: 0; color: var(--faded); }

ul { display: grid; grid-template-columns: repeat(auto-fit, minmax(8.5rem, 1fr)); gap: 1rem; margin: 1rem 0 1.5rem; padding: 0; list-style: none; }
li :global(canvas) { display: block; width: 100%; height: auto; border-radius: 8px; }
li p { font-size: 0.9rem; }
