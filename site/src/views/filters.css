.filters { display: flex; flex-wrap: wrap; gap: 0.5rem 2rem; }
.choices { display: flex; flex-wrap: wrap; align-items: center; gap: 0.25rem; }
.choices > span { margin-inline-end: 0.35rem; font-size: 0.8rem; color: var(--muted-foreground); }

select { width: 14rem; text-overflow: ellipsis; }

button {
  width: auto;
  max-width: 100%;
  padding: 0.25rem 0.65rem;
  border: 1px solid var(--border);
  border-radius: 1rem;
  background: var(--card);
  font-size: 0.82rem;
  white-space: normal;
  overflow-wrap: anywhere;
}

button:hover { background: var(--accent); }

button[aria-pressed="true"] {
  border-color: transparent;
  background: var(--foreground);
  color: var(--background);
}
