.help { display: grid; gap: 0.5rem; }
h2 { font-size: 1.3rem; outline: none; }
h3 { margin: 0.3rem 0 0; color: var(--gold); font-size: 0.95rem; }
p, ul { margin: 0; }
button { justify-self: end; }
