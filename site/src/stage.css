canvas { position: absolute; inset: 0; width: 100%; height: 100%; }

.transport { display: flex; align-items: center; gap: 0.4rem; padding: 0.3rem 0.6rem; }
.transport input { flex: 1; min-width: 0; }
#clock { min-width: 3.4rem; color: var(--faint); font-variant-numeric: tabular-nums; text-align: end; white-space: nowrap; }
