.scoreboard { display: flex; gap: 2rem; margin: 0; }
dt { color: var(--faint); font-size: 0.7rem; letter-spacing: 0.08em; text-transform: uppercase; }
dd, #attempts { display: flex; align-items: center; gap: 0.4rem; min-height: 2rem; margin: 0; }
strong { font-size: 1.35rem; font-variant-numeric: tabular-nums; white-space: nowrap; }
#bar { color: var(--gold); }

.attempt {
  display: grid;
  place-items: center;
  width: 1.65rem;
  height: 1.65rem;
  border: 1.5px solid var(--edge);
  border-radius: 50%;
  color: var(--faint);
  font-size: 0.8rem;
  font-weight: 700;
}

.attempt.next { border-color: var(--gold); color: var(--gold); }
.attempt.missed { border-color: var(--alarm); background: var(--alarm); color: var(--night); }

.scorecard { display: flex; flex-wrap: wrap; gap: 0.3rem; margin: 0; padding: 0; list-style: none; }
.scorecard:empty { display: none; }
.scorecard li { padding: 0.1rem 0.5rem; border-radius: 1rem; background: var(--raised); font-size: 0.75rem; }
.scorecard b { color: var(--good); letter-spacing: 0.08em; }
.scorecard .passed b { color: var(--faint); }
.scorecard .open b { color: var(--alarm); }

@media (max-width: 30rem) {
  .scoreboard { flex: 1; justify-content: space-between; gap: 0.5rem; }
  strong { font-size: 1.1rem; }
  dd, #attempts { gap: 0.25rem; }
}

@media (max-width: 22rem) {
  strong { font-size: 1rem; }
  .attempt { width: 1.4rem; height: 1.4rem; }
}
