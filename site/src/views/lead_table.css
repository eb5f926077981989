small { display: block; color: var(--muted-foreground); }
.rank { color: var(--muted-foreground); }
.weeks { display: block; font-size: 0.85rem; text-align: start; }
.gap { display: block; font-size: 1.05rem; }

.strip { display: flex; gap: 2px; margin-top: 0.2rem; }

.strip i {
  width: 8px;
  height: 10px;
  border-radius: 2px;
  background: color-mix(in oklab, var(--affected) calc(var(--heat) * 100%), var(--secondary));
}

.strip .inside { box-shadow: 0 3px 0 -1px var(--foreground); }

.share { display: flex; align-items: center; gap: 0.5rem; font-size: 0.8rem; line-height: 1.35; }
.track { flex: 1; min-width: 5.5rem; height: 7px; border-radius: 4px; background: var(--secondary); }
.track i { display: block; height: 100%; border-radius: 4px; background: var(--group); transition: width 0.5s; }
.figure { width: 3.1rem; text-align: end; }
.merchant { width: auto; font-weight: 600; }
.move { font-size: 0.72rem; white-space: nowrap; }
.move.up { color: var(--affected); font-weight: 600; }
.search { width: 12rem; }
.leads :global(tr) { --row-background: var(--card); }
.leads :global(tr:has([aria-current])) { --row-background: var(--selected); }
.strength { font-size: 0.75rem; }
