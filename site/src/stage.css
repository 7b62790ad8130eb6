canvas { position: absolute; inset: 0; width: 100%; height: 100%; }

.transport { display: flex; flex-wrap: wrap; align-items: center; gap: 0.4rem; padding: 0.3rem 0.6rem; }
.transport :global(input) { flex: 1; min-width: 200px; }
#clock { min-width: 3.4rem; color: var(--faint); font-variant-numeric: tabular-nums; text-align: end; white-space: nowrap; }

/* There's no room for the slider between the buttons, so it goes above them with the clock. */
@media (max-width: 34rem) {
  .transport :global(input) { order: -2; flex-basis: calc(100% - 4rem); }
  #clock { order: -1; }
  .segmented { margin-inline-start: auto; }
}
