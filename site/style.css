@import "stet/look";

@palette { color: #1f5f7a; gray: warm; buttons: ink }

:root {
  scrollbar-gutter: stable;
  --font-size: 15px;
  --font-heading: "Iowan Old Style", "Palatino Linotype", Charter, Georgia, serif;
  --faint: color-mix(in oklab, var(--foreground) 9%, transparent);
  --axis-width: 2.6rem;
  --affected: light-dark(#d6401f, #ff7a59);
  --unaffected: light-dark(#3f7894, #6fa8c2);
}

html, body { background: light-dark(#f6f3ee, #141312); }
:root:has(:modal) { overflow: hidden; }

.masthead, main { max-width: 88rem; margin-inline: auto; padding-inline: clamp(0.75rem, 2vw, 1.75rem); }
.masthead { display: flex; flex-wrap: wrap; align-items: center; gap: 0.5rem; padding-block: 0.75rem 1.1rem; }
.masthead h1 { display: flex; align-items: center; gap: 0.5rem; margin: 0 auto 0 0; font-size: 1.2rem; }
.masthead select { max-width: 16rem; text-overflow: ellipsis; }
.masthead h1 svg { color: var(--affected); }

main { display: grid; grid-template-columns: minmax(0, 1fr); gap: 0.9rem; padding-bottom: 3rem; }

/* Her file's names can be of any length, with no spaces to wrap at. */
hgroup, .story, .finding, .alert, .toast { overflow-wrap: anywhere; }

.workspace {
  display: grid;
  grid-template-columns: minmax(630px, 7fr) minmax(0, 5fr);
  grid-template-rows: auto 1fr;
  align-items: start;
  gap: 0.9rem;
}

.dossier { grid-area: 1 / 2 / span 2; }
.leads:only-child { grid-column: 1 / -1; }

.panel {
  display: grid;
  grid-template-columns: minmax(0, 1fr);
  gap: 0.75rem;
  padding: 1rem 1.15rem;
  border: 1px solid var(--border);
  border-radius: 0.75rem;
  background: var(--card);
}

.panel > header { display: flex; flex-wrap: wrap; align-items: start; justify-content: space-between; gap: 0.5rem 1rem; }
.panel tr:not(:hover, :has([aria-current])) { --row-background: var(--card); }
.panel th { background-color: var(--card); }
.panel > p { margin: 0; }
.panel h2 { font-family: var(--font-heading); font-size: 1.5rem; }
.panel hgroup p { font-size: 0.85rem; }

.part { padding-top: 0.75rem; border-top: 1px solid var(--border); }
.part > h3 { font-size: 0.95rem; }
.part > p { margin-block: 0.1rem 0.6rem; font-size: 0.8rem; color: var(--muted-foreground); }

/* Each group of cards has one color, wherever it's drawn. */
.affected { --group: var(--affected); }
.unaffected { --group: var(--unaffected); }

/* So does each finding. src/views/colors.stet gives these out. */
.source-0 { --group: light-dark(#1c7c6d, #4cc4b0); }
.source-1 { --group: light-dark(#6b4fbb, #ab94f5); }
.source-2 { --group: light-dark(#b07d0a, #e8b93e); }
.source-3 { --group: light-dark(#2563c9, #79a8f7); }
.source-4 { --group: light-dark(#5d7f1c, #a3c95a); }

.legend { display: flex; flex-wrap: wrap; gap: 0.15rem 0.9rem; font-size: 0.8rem; color: var(--muted-foreground); }
.key { white-space: nowrap; }
.key::before { content: ""; display: inline-block; margin-inline-end: 0.3rem; width: 0.6rem; height: 0.6rem; border-radius: 50%; background: var(--group); }

@media (max-width: 66rem) {
  .workspace { grid-template: none / minmax(0, 1fr); }
  .dossier { grid-area: auto; }
}

@media (max-width: 44rem) {
  :root { --axis-width: 2rem; }
  .panel { padding-inline: 0.75rem; }
  .masthead { gap: 0.5rem 0; }
  .masthead h1 { width: 100%; }
  .masthead select { width: 100%; max-width: none; }
  .masthead button { flex: auto; padding-inline: 0.5rem; font-size: 0.85rem; }
  .masthead button svg { display: none; }
}

@media (prefers-reduced-motion: reduce) {
  * { transition: none !important; }
}
