.answer { width: 32rem; }
h2 { font-family: var(--font-heading); font-size: 1.6rem; }
