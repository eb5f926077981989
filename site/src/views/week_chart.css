.calendar { display: grid; grid-template-columns: var(--axis-width) repeat(26, minmax(0, 1fr)); }
.axis, .dates { color: var(--muted-foreground); font-size: 0.7rem; white-space: nowrap; }
.dates { margin-top: 0.2rem; }
.dates span + span { grid-column: span 4; }

.weekly { height: 6.5rem; }
.weekly .axis { margin-top: -0.55em; }

.bars {
  grid-column: span 2;
  display: flex;
  align-items: end;
  gap: 1px;
  padding-inline: 12%;
  border-top: 1px dashed var(--border);
  border-bottom: 1px solid var(--input);
}

.bars.chosen { background: color-mix(in oklab, var(--affected) 12%, transparent); }
.bars i { flex: 1; border-radius: 2px 2px 0 0; background: var(--group); transition: height 0.4s; }

.windows { align-items: center; }

label {
  position: relative;
  grid-column: var(--column) / span 2;
  display: block;
  margin: 1px;
  border-radius: 4px;
  background: color-mix(in oklab, var(--affected) calc(var(--heat) * 60%), var(--muted));
  font-size: 0.72rem;
  font-weight: 400;
  line-height: 1.6rem;
  text-align: center;
  white-space: nowrap;
}

label input { position: absolute; inset: 0; width: 100%; height: 100%; margin: 0; opacity: 0; cursor: pointer; }
label.best { font-weight: 800; }
label:hover { box-shadow: inset 0 0 0 1px var(--foreground); }
label:has(:checked) { box-shadow: inset 0 0 0 2px var(--foreground); }
label:has(:focus-visible) { outline: 2px solid var(--ring); outline-offset: 1px; }
