.opening:not(:has(p)) { position: absolute; }
.alert { display: flex; align-items: center; gap: 0.75rem; margin: 0; }
.refusal { align-items: start; justify-content: space-between; }
.refusal p, .refusal ul { margin: 0; }
.refusal button { flex: none; }
.ask { padding-block: 3rem; text-align: center; }
