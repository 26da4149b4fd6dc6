.bench {
  position: relative;
  overflow: hidden;
  border-radius: 14px;
  color: #f6ecd6;
  background:
    repeating-linear-gradient(180deg, #0000 0 86px, #0005 86px 88px, #fff1 88px 89px),
    repeating-linear-gradient(179.4deg, #0000 0 5px, #0000000f 5px 7px, #0000 7px 16px, #ffffff07 16px 19px),
    linear-gradient(#6d4e31, #3b2818);
}

.nightfall { position: absolute; inset: 0; background: #0d123090; }
.window { position: absolute; width: 100%; height: 6.75rem; object-fit: cover; object-position: bottom; }

/* These lie over the window, so that nothing moves as they come and go. */
.prompts { position: absolute; z-index: 1; inset: 0.7rem 0.4rem auto; text-align: center; pointer-events: none; }
.prompts button { margin: 0.3rem 0.1rem 0; border-radius: 1rem; color: var(--ink); background: #f3dfa6; box-shadow: 0 1px 4px #0004; pointer-events: auto; }

.guide {
  width: fit-content;
  max-width: calc(100% - 0.7rem);
  margin: 0 auto;
  padding: 0.35rem 1.1rem;
  border-radius: 1.2rem;
  font-size: 1.05rem;
  line-height: 1.25;
  color: var(--ink);
  background: #fbf6e9ee;
  box-shadow: 0 1px 4px #0004;
}

.timekeeper { display: flex; align-items: center; gap: 0.75rem; margin-left: auto; font-variant-numeric: tabular-nums; }

.dishes {
  position: relative;
  display: grid;
  grid-template-columns: repeat(3, minmax(18.5rem, 1fr));
  gap: 0 1.5vw;
  padding: 3rem 1.5vw 0.75rem;
  overflow-x: auto;
  scroll-snap-type: x mandatory;
}

.place { scroll-snap-align: center; border-radius: 12px; outline-color: #f6ecd6; }
.dish { display: block; width: 100%; height: auto; cursor: crosshair; }
.condition { margin: 0 0 0.3rem; text-align: center; font-style: italic; }

.tools { display: flex; justify-content: center; gap: 0.4rem; }

.tools button {
  position: relative;
  isolation: isolate;
  overflow: hidden;
  color: inherit;
  background: #1e140bb0;
  border: 1px solid #f6ecd640;
}

.tools button:enabled:hover { border-color: #f6ecd6; }
.tools button:focus-visible { outline-color: #f6ecd6; }
.mist { min-width: 6rem; }
.water { position: absolute; z-index: -1; inset: 0 auto 0 0; background: #2f6f8f; }
.thirsty .mist { border-color: #9fd8f2; box-shadow: 0 0 0.7rem #9fd8f299; }
