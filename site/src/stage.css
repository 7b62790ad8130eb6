canvas { position: absolute; inset: 0; width: 100%; height: 100%; }

.transport { display: flex; flex-wrap: wrap; align-items: center; gap: 0.4rem; padding: 0.3rem 0.6rem; }
.transport input { flex: 1; min-width: 200px; }
#clock { min-width: 3.4rem; color: var(--faint); font-variant-numeric: tabular-nums; text-align: end; white-space: nowrap; }

/* There's no room for the slider between the buttons, so it has a row of its own. */
@media (max-width: 34rem) {
  .transport input { order: -1; flex-basis: 100%; }
  #clock { flex: 1; }
}
