.tree { border: 1px solid var(--rule); border-radius: 4px 12px 12px 4px; box-shadow: 3px 3px 0 var(--rule); }
.page { position: relative; width: 100%; }
.page :global(canvas) { display: block; width: 100%; height: auto; }
.cards { position: absolute; inset: 0; }
.page button { position: absolute; min-height: 0; border-radius: 2px; }

.closeup { width: 25rem; }
.closeup :global(.strain) { width: 100%; }
.closeup form { display: flex; flex-direction: row; gap: 0.4rem; margin-top: 0.9rem; }
.closeup input { flex: 1; min-width: 0; }
.closeup p { margin-top: 0.4rem; }
