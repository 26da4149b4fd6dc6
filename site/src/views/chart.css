h2 small { font-size: 0.95rem; font-weight: 400; font-style: italic; color: var(--faded); }
p { margin: 0; }
.row { min-height: 2rem; }

table { display: table; width: 100%; margin: 0.2rem 0 0.4rem; table-layout: fixed; border-collapse: collapse; }
tr, th, td { height: auto; padding: 0; border: 0; background: none; }
thead td { width: 6rem; }
th { font-size: 0.8rem; font-weight: 400; color: var(--ink); }
thead th { vertical-align: bottom; }
tbody td { border: 1px solid var(--rule); background: var(--sheet); }

.choice { position: relative; display: flex; align-items: center; justify-content: center; width: 100%; height: 3.25rem; min-height: 0; padding: 0; border-radius: 3px; }
thead .choice { height: 1.9rem; }
tbody th .choice { justify-content: end; padding-right: 0.4rem; }
.choice:hover { background: #f3dfa680; }
.choice:focus-visible { z-index: 1; }
.choice[aria-pressed="true"] { background: #f3dfa6; box-shadow: inset 0 0 0 2px var(--ink); }
.choice :global(canvas) { width: 100%; height: 100%; object-fit: contain; }

/* The patterns' names stand on end once their columns are too narrow for them. */
@media (max-width: 76rem) {
  thead td { width: 4.5rem; }
  thead .choice { align-items: end; height: 5rem; padding-bottom: 0.3rem; }
  thead span { writing-mode: vertical-rl; rotate: 180deg; }
  tbody .choice { height: 2.5rem; }
}
