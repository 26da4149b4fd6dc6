.notebook {
  padding: 0.5rem 0.9rem 0.7rem 2rem;
  border: 1px solid var(--rule);
  border-radius: 3px 10px 10px 3px;
  background: linear-gradient(90deg, #0000 1.25rem, #c21d3a55 0 calc(1.25rem + 1px), #0000 0), var(--sheet);
  box-shadow: 2px 2px 0 var(--rule);
  font-size: 0.95rem;
}

h2 small { font-size: inherit; font-weight: 400; font-style: italic; }
h3 { flex: none; margin: 0; padding-block: 0.15rem; min-width: 5.5rem; font-size: inherit; line-height: inherit; }
p { margin: 0.3rem 0 0; color: var(--faded); }
[role="group"] { display: flex; align-items: start; gap: 0.1rem; margin-top: 0.3rem; }
.names { display: flex; flex: 1; flex-wrap: wrap; gap: 0.1rem; max-height: 7rem; overflow-y: auto; }

.partner { display: inline-flex; align-items: center; gap: 0.25rem; width: auto; padding: 0.15rem 0.4rem; border-radius: 1rem; }
.partner:hover, .partner[aria-pressed="true"] { background: #f3dfa6; }

.mark { display: inline-grid; place-items: center; width: 1.1rem; height: 1.1rem; border-radius: 50%; color: #fff; }
.mark :global(svg) { width: 0.7rem; height: 0.7rem; fill: currentColor; stroke-width: 3.5; }
.ruled-out { background: #8a3020; }
.sure { background: #2f7440; }

.reason li + li { margin-top: 0.25rem; }
.reason { max-height: 14rem; overflow-y: auto; line-height: 1.25; margin: 0.3rem 0; padding: 0.4rem 0.6rem; list-style: none; border-radius: 6px; background: #f3dfa680; }
.reason small { display: block; font-style: italic; color: var(--faded); }
