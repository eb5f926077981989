.wave { display: flex; flex-direction: column; gap: 0.4rem; margin: 0; }
figcaption > :first-child { margin-inline-end: auto; }
figcaption .key { white-space: normal; overflow-wrap: anywhere; }
.unexplained { --group: light-dark(#cfc8bd, #4d4944); }

.days {
  display: flex;
  gap: 3px;
  height: 7rem;
  margin-bottom: 1.2rem;
  border-bottom: 1px solid var(--input);
}

.day { position: relative; flex: 1; display: flex; flex-direction: column-reverse; min-width: 0; }

.day small {
  position: absolute;
  top: 100%;
  padding: 0.2rem 0.25rem 0;
  border-inline-start: 1px solid var(--input);
  color: var(--muted-foreground);
  font-size: 0.7rem;
  white-space: nowrap;
}

/* The band across a tile is the card's magnetic stripe. */
.tile {
  min-height: 0;
  padding: 0;
  height: min(calc(100% / var(--tallest) - 2px), 1rem);
  margin-bottom: 2px;
  border-radius: 2.5px;
  background: linear-gradient(transparent 22%, #0003 0 40%, transparent 0) var(--group);
  transition: background-color 0.5s;
}

.long .days { gap: 1px; }
.crowded .day { flex-flow: row wrap-reverse; align-content: flex-start; }

.crowded .tile {
  width: calc(100% / var(--across));
  min-width: 0;
  height: calc(100% / var(--tallest));
  margin: 0;
  border: 0;
  border-radius: 25%;
  background: var(--group);
  transition: none;
}

.tile:hover { outline: 2px solid var(--foreground); }
