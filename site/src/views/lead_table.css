.search { width: 12rem; }
.leads :global(td) { padding-block: 0.4rem; }
.leads :global(:is(td, th):not(:first-child, :last-child)) { padding-inline: 0.6rem; }

.outside { display: flex; flex-wrap: wrap; align-items: center; justify-content: space-between; gap: 0.5rem 1rem; margin: 0; }
.outside p { margin: 0; }
.set-aside { font-size: 0.85rem; color: var(--muted-foreground); }

small { display: block; color: var(--muted-foreground); }
.rank { color: var(--muted-foreground); }
.move { font-size: 0.72rem; white-space: nowrap; }
.move.up { color: var(--affected); font-weight: 600; }
.merchant { width: auto; font-weight: 600; }
.merchant, .merchant + small { white-space: normal; overflow-wrap: anywhere; }
.weeks { display: block; font-size: 0.85rem; }
.gap { display: block; font-size: 1.05rem; line-height: 1.2; }
.strength { font-size: 0.75rem; }

/* The merchant's link covers the whole row, so this has to lie above it. */
.stronger { position: relative; z-index: 1; width: auto; font-size: 0.8rem; white-space: normal; }

.strip { display: flex; gap: 2px; margin-block: 0.15rem 0.3rem; }

.strip i {
  position: relative;
  width: 8px;
  height: 10px;
  border-radius: 2px;
  background: color-mix(in oklab, var(--affected) calc(var(--heat) * 100%), var(--faint));
}

.strip .inside::after {
  content: "";
  position: absolute;
  inset: calc(100% + 2px) -1px auto;
  border-top: 2px solid var(--foreground);
}

.share { display: flex; align-items: center; gap: 0.4rem; font-size: 0.8rem; line-height: 1.35; }
.track { flex: 1; min-width: 3rem; height: 7px; border-radius: 4px; background: var(--faint); }
.figure { width: 3.1rem; text-align: end; }

.track i {
  display: block;
  height: 100%;
  border-radius: 4px;
  background: var(--group);
  transition: width 0.5s;
}

/* On a phone each row folds into two lines. The table's own cards would be three times as tall. */
@media (max-width: 44rem) {
  .search { width: 100%; }
  .leads :global(thead) { display: none; }
  .leads :global(table), .leads :global(tbody) { display: block; }

  .leads :global(tbody tr) {
    display: grid;
    grid-template: "rank merchant merchant gap" "rank weeks shares shares" / 2rem min-content 1fr auto;
    padding: 0.35rem 0.25rem;
    border-bottom: 1px solid var(--border);
    background: var(--row-background);
  }

  .leads :global(tbody td:nth-child(n)) { height: auto; padding: 0.15rem 0.25rem; border: 0; box-shadow: none; }
  .leads :global(td:has(.rank)) { grid-area: rank; text-align: start; }
  .leads :global(td:has(.merchant)) { grid-area: merchant; }
  .leads :global(td:has(.weeks)) { grid-area: weeks; }
  .leads :global(td:has(.share)) { grid-area: shares; align-content: center; }
  .leads :global(td:has(.gap)) { grid-area: gap; }
}
