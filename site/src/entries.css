section { grid-area: entries; min-width: 0; padding: 0.7rem 1rem 1rem; }
h2 { margin-bottom: 0.4rem; }
h3 { margin: 0.5rem 0 0.1rem; color: var(--gold); font-size: 0.8rem; }
.made { color: var(--good); }
.missed { color: var(--alarm); }
section :global(:is(tr, th)) { --row-background: var(--panel); }
section .on-show { --row-background: var(--raised); }
.actions { display: flex; flex-wrap: wrap; gap: 0.3rem; padding-block: 0.3rem; }
.actions button { border: 1px solid var(--border); }
button[aria-current="true"] { color: var(--good); }
.pin { min-width: 3.9rem; }
.pinned { background: var(--rival); color: var(--night); }
