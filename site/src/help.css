h2 { outline: none; }
p { font-size: 0.9rem; color: var(--soft); }
b { color: var(--gold); }
