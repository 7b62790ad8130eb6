fieldset { display: grid; gap: 0.35rem; min-width: 0; margin: 0; padding: 0; border: 0; }
legend { margin: 0 0 0.15rem; padding: 0; }
.hint { margin: 0 0 0.2rem; color: var(--faint); font-size: 0.8rem; line-height: 1.35; }
b, dd, .limit, .bent { font-variant-numeric: tabular-nums; }

.sections { display: grid; grid-template-columns: auto repeat(6, minmax(0, 1fr)); gap: 2px; }

.section, .captions {
  display: grid;
  grid-template-rows: 1.3rem clamp(5.5rem, 14vh, 10rem) 2.1rem 1.3rem 1.3rem;
  place-items: center;
  font-size: 0.8rem;
}

.section b { font-size: 0.95rem; }
.captions { justify-items: start; padding-inline-end: 0.3rem; color: var(--faint); font-size: 0.75rem; }

.section :global(input) {
  width: 100%;
  min-width: 0;
  height: 100%;
  appearance: auto;
  accent-color: var(--gold);
  writing-mode: vertical-lr;
  direction: rtl;
}

.tube {
  display: grid;
  place-content: center;
  width: 100%;
  background: linear-gradient(#fff, #b6d8dc);
  color: var(--night);
  font-size: 0.7rem;
  font-weight: 700;
}

.section:nth-child(2) .tube { border-radius: 1rem 0 0 1rem; }
.section:last-child .tube { border-radius: 0 0.3rem 0.3rem 0; }
.limit { color: var(--faint); }
.bent { padding: 0 0.2rem; border-radius: 0.3rem; font-weight: 700; }
.bent.snapped { outline: 1.5px solid var(--alarm); }
.bent.outdated { opacity: 0.45; }

.totals { display: flex; gap: 0.5rem; margin: 0.2rem 0 0; }
.totals div { display: flex; align-items: baseline; flex: 1; justify-content: space-between; padding: 0.3rem 0.6rem; border-radius: 0.4rem; background: var(--raised); }
.totals dt { color: var(--faint); font-weight: 400; }
.totals dd { margin: 0; font-weight: 700; }

label { display: flex; align-items: center; gap: 0.4rem; min-height: 1.9rem; }
label span { width: 5.9rem; }
label :global(input) { flex: 1; min-width: 0; }
label b { width: 3.3rem; color: var(--ink); text-align: end; }
@media (max-height: 45rem) and (min-width: 60.01rem) {
  .hint { display: none; }
}

.offers { display: grid; justify-items: start; gap: 0.2rem; }
.link { font-size: 0.8rem; }
