.chart { display: grid; grid-template-columns: auto minmax(0, 1fr); }
.axis-title { place-self: center; color: var(--group); font-size: 0.8rem; font-weight: 600; }
.up { --group: var(--affected); writing-mode: vertical-rl; rotate: 180deg; }
.across { --group: var(--unaffected); grid-column: 2; }

.plot {
  position: relative;
  container-type: inline-size;
  height: 19rem;
  margin: 0.6rem 1rem 1.5rem 2.6rem;
  border: solid var(--input);
  border-width: 0 0 1px 1px;
}

svg { position: absolute; inset: 0; width: 100%; height: 100%; }
path { fill: none; vector-effect: non-scaling-stroke; }
.excess { fill: var(--affected); opacity: 0.05; }
.rule { stroke: var(--border); }
.equal { stroke: var(--muted-foreground); stroke-dasharray: 5 4; }

.tick { position: absolute; color: var(--muted-foreground); font-size: 0.7rem; }
.tick.left { right: calc(100% + 0.4rem); translate: 0 50%; }
.tick.below { top: calc(100% + 0.3rem); translate: -50%; }

.dot, .stem { position: absolute; transition: left 0.6s, bottom 0.6s, height 0.6s; }
.stem { width: 2px; translate: -50%; background: var(--foreground); }

.dot {
  width: 12px;
  height: 12px;
  min-height: 0;
  padding: 0;
  border: 1px solid var(--card);
  border-radius: 50%;
  translate: -50% 50%;
  background: var(--input);
}

.dot.strong { background: var(--affected); }
.dot:has(.name) { z-index: 1; }
.dot:hover, .dot[aria-pressed="true"] { z-index: 2; box-shadow: 0 0 0 2px var(--foreground); }

.name {
  position: absolute;
  top: 50%;
  left: calc(100% + 0.45rem);
  translate: 0 -50%;
  padding-inline: 0.2rem;
  border-radius: 3px;
  background: color-mix(in oklab, var(--card) 80%, transparent);
  font-size: 0.8rem;
  font-weight: 600;
  max-width: calc(var(--room) * 1cqw + 1rem);
  overflow: hidden;
  text-overflow: ellipsis;
  white-space: nowrap;
  pointer-events: none;
}

.name.flipped { left: auto; right: calc(100% + 0.45rem); }
