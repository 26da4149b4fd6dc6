.tray { display: grid; grid-template: auto 1fr / minmax(0, 1fr); align-items: start; align-self: stretch; row-gap: 0.4rem; }
.search { display: flex; align-items: center; gap: 0.4rem; }
.search h2 { margin: 0 auto 0 0; }
.search select { width: auto; min-height: 0; height: 1.9rem; padding-block: 0; font-size: 0.9rem; background-color: var(--sheet); }

ul {
  display: grid;
  grid-template-columns: repeat(auto-fill, minmax(15rem, 1fr));
  gap: 0.6rem;
  align-content: start;
  /* The list makes the desk no taller than this, but fills it if the notebook does. */
  max-height: max(14.5rem, 100dvh - 36rem);
  min-height: 100%;
  overflow-y: auto;
  scrollbar-gutter: stable;
  margin: 0;
  padding: 0;
  list-style: none;
}

ul:empty { display: none; }
li { display: grid; grid-template-columns: minmax(0, 1fr) auto; gap: 0.2rem; padding: 0.45rem 0.5rem; border: 1px solid var(--rule); border-radius: 8px; background: var(--sheet); }

/* This is level with the four spores, so that they're in sight whenever it is. */
.more { width: auto; height: 100%; padding: 0 0.3rem; border: 1px solid var(--rule); border-radius: 6px; font-size: 0.9rem; }
.more:hover { background: #f3dfa6; }
h3 { grid-column: 1 / -1; margin: 0 0 0 0.25rem; overflow: hidden; font-size: 1rem; white-space: nowrap; text-overflow: ellipsis; }
h3 small { font-weight: 400; font-style: italic; color: var(--faded); }

.sisters { display: grid; grid-template-columns: repeat(4, minmax(0, 1fr)); gap: 2px; }

.spore {
  position: relative;
  display: grid;
  justify-items: center;
  justify-content: center;
  gap: 0.15rem;
  padding: 0.35rem 0 0.3rem;
  border-radius: 6px;
}

.spore:hover { background: #0000000d; }
.spore[aria-pressed="true"] { background: #f3dfa6; box-shadow: inset 0 0 0 2px var(--ink); }
.spore b { position: absolute; top: 0; left: 0.15rem; font-size: 0.8rem; paint-order: stroke; -webkit-text-stroke: 3px var(--sheet); }
.spore small { width: min-content; font-size: 0.8rem; line-height: 1.05; text-align: center; color: var(--faded); }
.verdict { position: absolute; top: 1.35rem; left: calc(50% + 0.3rem); display: flex; border-radius: 50%; box-shadow: 0 0 0 2px var(--sheet); }
.verdict:empty { display: none; }
.unwanted { opacity: 0.35; }
