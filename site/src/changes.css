section { grid-area: changes; padding: 0.7rem 1rem 1rem; }
em { color: var(--rival); font-style: normal; }
h3 { margin: 0.6rem 0 0.1rem; color: var(--faint); font-size: 0.75rem; }
p, dl { margin: 0; font-size: 0.88rem; line-height: 1.55; }
h2 + p { margin-top: 0.4rem; color: var(--faint); }
dl { max-width: 26rem; }
dl div { display: flex; justify-content: space-between; gap: 0.5rem; }
dt { color: inherit; font-size: inherit; font-weight: 400; }
dd { margin: 0; font-weight: 700; font-variant-numeric: tabular-nums; white-space: nowrap; }

/* It stays beside the entries as they scroll, if the window has room for all of it. */
@media (min-width: 60.01rem) and (min-height: 38rem) {
  section { position: sticky; top: 0.7rem; }
}
