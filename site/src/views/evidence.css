.evidence { margin-bottom: 0.5rem; font-size: 0.85rem; }
.evidence :global(td) { height: auto; padding-block: 0.25rem; }
.row-link { width: max-content; max-width: 8.2rem; margin-inline-start: auto; text-align: end; white-space: normal; overflow-wrap: anywhere; }
.audit strong { color: var(--foreground); }
.legend span { display: inline-flex; align-items: center; gap: 0.3rem; }

.timeline {
  position: relative;
  display: block;
  min-width: 4rem;
  height: 1.25rem;
  background: linear-gradient(var(--border) 0 0) center / 100% 1px no-repeat;
}

.band { position: absolute; inset-block: 0; border-radius: 3px; background: color-mix(in oklab, var(--affected) 14%, transparent); }

.mark { display: block; width: 9px; height: 9px; border-radius: 50%; }
.timeline .mark { position: absolute; top: 50%; translate: -50% -50%; }
.counted { z-index: 1; background: var(--affected); }
.repeat { border: 1.5px solid var(--affected); }
.elsewhere { scale: 0.6; background: var(--input); }
.too_late { border: 1.5px solid var(--muted-foreground); }
.fraud { width: 3px; height: 13px; border-radius: 1px; background: var(--foreground); }

/* This leaves room for a card of sixteen digits, even on a phone. */
.long-cards :global(:is(th, td):nth-child(n)) { padding-inline: 0.25rem; white-space: normal; }
