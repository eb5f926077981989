.opening:not(:has(p)) { position: absolute; }
.alert { display: flex; align-items: center; gap: 0.75rem; margin: 0; }
.refusal { flex-wrap: wrap; align-items: start; }
.refusal > div { flex: 1 1 20rem; }
.refusal p, .refusal ul { margin: 0; }
.refusal button { flex: none; }
.spinner { flex: none; }
.ask { padding-block: 3rem; text-align: center; }
