.energy {
  grid-area: energy;
  display: grid;
  grid-template: "header figures" auto "river figures" 1fr / minmax(0, 1fr) 13rem;
  gap: 0.3rem 1rem;
  min-height: clamp(15rem, 29vh, 22rem);
  padding: 0.7rem 1rem 0.5rem;
}

header { grid-area: header; display: flex; flex-wrap: wrap; align-items: baseline; gap: 0 0.8rem; }
p { margin: 0; color: var(--faint); font-size: 0.8rem; }

.river { grid-area: river; position: relative; }
canvas { position: absolute; inset: 0; width: 100%; height: 100%; touch-action: pan-y; cursor: ew-resize; }

.river p {
  position: absolute;
  inset: 24px 0 20px auto;
  display: grid;
  align-content: center;
  width: 46%;
  font-size: 0.95rem;
  text-align: center;
  pointer-events: none;
}

.figures { grid-area: figures; align-self: center; font-size: 0.82rem; }
h3 { margin: 0.2rem 0 0.1rem; color: var(--faint); font-size: 0.75rem; }
dl { margin: 0 0 0.3rem; }
dl div { display: flex; justify-content: space-between; gap: 0.5rem; line-height: 1.55; }
dt { display: flex; align-items: center; gap: 0.45rem; color: inherit; font-size: inherit; font-weight: 400; }
dt i { flex: none; width: 0.7rem; height: 0.7rem; border-radius: 0.2rem; }
dd { margin: 0; font-weight: 700; font-variant-numeric: tabular-nums; white-space: nowrap; }
.unused { color: var(--faint); }
.unused dd { font-weight: 400; }

@media (max-width: 40rem) {
  .energy { grid-template: "header" auto "river" 12rem "figures" auto / minmax(0, 1fr); padding-inline: 0.7rem; }
  .figures { display: grid; grid-auto-flow: column; grid-template: auto auto / 1fr 1fr; column-gap: 1rem; }
}

/* Two columns would break the names across lines. */
@media (max-width: 24rem) {
  .figures { display: block; }
}
