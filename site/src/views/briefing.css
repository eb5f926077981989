.briefing { display: grid; grid-template-columns: minmax(0, 5fr) minmax(0, 7fr); gap: 0.75rem 2.5rem; padding-block: 0.25rem 0.5rem; }
h2 { font-family: var(--font-heading); font-size: 2.1rem; line-height: 1.1; }
h2 em { display: block; color: var(--affected); font-weight: 400; }
.story p { margin-top: 0.5rem; color: var(--muted-foreground); }

@media (max-width: 66rem) {
  .briefing { grid-template-columns: minmax(0, 1fr); }
  h2 { font-size: 1.7rem; }
}
