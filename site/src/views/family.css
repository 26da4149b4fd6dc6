.tree { border: 1px solid var(--rule); border-radius: 4px 12px 12px 4px; box-shadow: 3px 3px 0 var(--rule); }

/* A zoomed album takes every swipe, except one that it has no more room for, which scrolls the page. */
.tree.at-top :global(.zoomable-frame) { touch-action: pan-up; }
.tree.at-foot :global(.zoomable-frame) { touch-action: pan-down; }
.tree.at-top.at-foot :global(.zoomable-frame) { touch-action: pan-x pan-y; }

/* The window is scrolled to where the focused card is, so that mustn't still be gliding. */
.tree :global(.zoomable-picture:has(:focus-visible)) { transition: none; }

.page { position: relative; width: 100%; }
.page :global(canvas) { display: block; width: 100%; height: auto; }
.cards { position: absolute; inset: 0; }
.page button { position: absolute; min-height: 0; border-radius: 2px; }

.closeup { width: 25rem; }
.closeup :global(.strain) { width: 100%; }
.closeup form { display: flex; flex-direction: row; gap: 0.4rem; margin-top: 0.9rem; }
.closeup input { flex: 1; min-width: 0; }
.closeup p { margin-top: 0.4rem; }
