.strain { width: 15.5rem; max-width: 100%; margin-inline: auto; padding: 0.75rem; text-align: center; background: #fffcf3; box-shadow: 0 1px 5px #3b281850; }
.strain :global(canvas) { display: block; width: 100%; height: auto; }
.strain h3 { margin: 0.2rem 0 0; font-size: 1.5rem; font-style: italic; font-weight: 500; overflow-wrap: anywhere; }
.strain p { margin: 0; font-size: 0.85rem; color: var(--faded); }
.strain .ink { font-size: 1.05rem; color: var(--ink); }
.strain .thanks { font-weight: 700; color: #26633a; }
.strain button { margin: 0.5rem 0 0.2rem; }

/* Only the cards scroll, so the way back stays in reach, under a line of its own. */
.morning { display: flex; flex-direction: column; width: fit-content; max-width: min(54rem, 100vw - 1.5rem); text-align: center; }
.morning > .primary { flex: none; align-self: center; margin-top: 1rem; }

.newcomers {
  display: flex;
  flex-wrap: wrap;
  justify-content: center;
  gap: 1rem;
  overflow-y: auto;
  margin: 0.6rem -0.4rem 0;
  padding: 0.4rem 0.4rem 1rem;
  border-bottom: 1px solid var(--rule);
}

.newcomers .strain { margin: 0; }

/* A new portrait appears from the top down, as if its ink were running. */
@media (prefers-reduced-motion: no-preference) {
  .newcomers :global(canvas) {
    mask: linear-gradient(#000 46%, #0000 54%) 0 0 / 100% 220%;
    animation: run 2s ease-out;
  }
}

@keyframes run { from { mask-position: 0 100%; } }
