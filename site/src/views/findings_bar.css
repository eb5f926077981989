.bar { grid-column: 1 / -1; display: flex; flex-wrap: wrap; align-items: center; gap: 0.5rem 1rem; outline: none; }
ol, .hint { flex: 1 1 24rem; margin: 0; }
ol { display: flex; flex-wrap: wrap; gap: 0.5rem; padding: 0; }
.alert { flex-basis: 100%; margin: 0; }
.actions { display: flex; flex-wrap: wrap; gap: 0.5rem; }

/* The hint is as tall as a finding, so the page doesn't jump when the first is accepted. */
.hint, .finding { min-height: 3.6rem; border-radius: 0.5rem; }

.hint {
  display: flex;
  align-items: center;
  padding: 0.45rem 1rem;
  border: 1px dashed color-mix(in oklab, var(--input) 60%, transparent);
  color: var(--muted-foreground);
  font-size: 0.88rem;
}

.finding {
  display: flex;
  flex-wrap: wrap;
  align-items: center;
  gap: 0.4rem 1.1rem;
  margin: 0;
  padding: 0.45rem 0.6rem 0.45rem 0.8rem;
  border: 1px solid var(--border);
  border-inline-start: 5px solid var(--group);
  background: var(--card);
  line-height: 1.3;
}

.finding small { display: block; color: var(--muted-foreground); }
