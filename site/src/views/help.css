.help { width: 38rem; }
h2 { font-family: var(--font-heading); font-size: 1.6rem; outline: none; }
