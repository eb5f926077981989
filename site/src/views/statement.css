.statement { width: 48rem; max-width: calc(100vw - 1.5rem); }
header { display: flex; align-items: start; justify-content: space-between; gap: 1rem; }
hgroup { flex: 1; }
.purchases { max-height: 65vh; font-size: 0.88rem; }
.purchases :global(td:first-child) { white-space: normal; overflow-wrap: anywhere; }
