.verdict { position: absolute; top: 0.8rem; left: 0.8rem; width: min(20.5rem, 36%); }

article {
  display: grid;
  gap: 0.4rem;
  padding: 0.75rem 0.9rem;
  border-radius: 0.6rem;
  background: rgb(11 12 36 / 0.8);
  animation: arrive 250ms ease-out;
}

h2 { color: var(--gold); font-size: 1.25rem; font-style: italic; font-weight: 800; line-height: 1.15; }
.made h2 { color: var(--good); }
.missed h2 { color: var(--alarm); }
p { margin: 0; font-size: 0.88rem; line-height: 1.4; }
.advice { color: var(--gold); }
button { justify-self: start; }
.ending { font-weight: 700; }

@keyframes arrive { from { opacity: 0; translate: 0 -0.4rem; } }
@media (prefers-reduced-motion: reduce) { article { animation: none; } }

/* A small picture has no sky to spare, so the card goes below it. */
@media (max-width: 72rem), (max-height: 20.4rem) {
  .verdict { position: static; width: auto; }
  article { margin: 0 0.6rem 0.6rem; }
}
