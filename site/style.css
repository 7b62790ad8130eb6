@import "stet/look";

@palette { color: #ffd166; gray: cool }

:root {
  --night: #0b0c24;
  --panel: #15173a;
  --raised: #23265a;
  --edge: #3c4080;
  --ink: #f3f0ff;
  --faint: #a9a6cf;
  --gold: #ffd166;
  --good: #5fe3b0;
  --alarm: #ff5a6e;
  --rival: #ff8ae2;
  --font-size: 14px;

  /* While she jumps, the picture is in the window with this much to spare below it. */
  --below-picture: 0.1rem;
  --tallest-picture: calc(100svh - var(--below-picture) - 0.3rem);
  scroll-padding-block: 0.1rem var(--below-picture);
}

:root, .dark {
  --background: var(--night);
  --foreground: var(--ink);
  --card: var(--panel);
  --popover: var(--panel);
  --muted: var(--raised);
  --muted-foreground: var(--faint);
  --secondary: var(--raised);
  --input: var(--edge);
  --accent: var(--raised);
  --border: var(--edge);
  --primary: var(--gold);
  --primary-foreground: var(--night);
}

main { max-width: 110rem; margin: auto; }

/* The picture, the chart and the controls have the first screen, and the logbook comes after. */
.ground {
  display: grid;
  grid-template:
    "header header" auto
    "arena aside" minmax(min-content, 1fr)
    "energy aside" auto / minmax(0, 1fr) 22rem;
  gap: 0.7rem;
  min-height: 100dvh;
  padding: 0.6rem 1rem 1rem;
}

.desk { display: grid; grid-template: "entries changes" / minmax(0, 1fr) 22rem; align-items: start; gap: 0.7rem; padding: 0 1rem 1rem; }

.ground > header { grid-area: header; display: flex; flex-wrap: wrap; align-items: center; gap: 0.4rem 1.5rem; }
.ground > header > button { margin: 0 auto 0 -1rem; }
dialog { width: min(40rem, 100% - 1.2rem); max-width: none; }
h1 { margin: 0; font-size: 1.6rem; font-style: italic; font-weight: 800; letter-spacing: -0.02em; }
h1 em { color: var(--gold); }
h2 { margin: 0; font-size: 0.95rem; }

.panel { border-radius: 0.8rem; background: var(--panel); }
.arena { grid-area: arena; position: relative; display: grid; grid-template: 1fr auto / minmax(0, 1fr); overflow: hidden; }
.picture { position: relative; min-height: min(20rem, var(--tallest-picture)); max-height: var(--tallest-picture); }

aside { grid-area: aside; display: flex; flex-direction: column; gap: clamp(0.5rem, 1.6vh, 1.4rem); padding: 0.9rem 1rem 1rem; }
.sheet { display: contents; }

/* The pass keeps its column while it's away, so that neither button takes the other's place. */
aside > footer { display: grid; grid-template-columns: minmax(0, 1fr) min(8.4em, 45%); gap: 0.5rem; margin-top: auto; }

@media (min-width: 60.01rem) {
  aside > footer { position: sticky; bottom: 0; margin-bottom: -0.6rem; padding-bottom: 0.6rem; background: var(--panel); }

  /* A second offer of a plan takes its room from the gaps. */
  aside:has(.offers > :nth-child(2)) { gap: 0.15rem; }

  /* A scorecard of over two rows has the room that's left, and then scrolls from its latest height. */
  .sheet:has(li:nth-child(7)) { display: flex; flex: 1 1 0px; flex-direction: column-reverse; min-height: 2.8rem; overflow-y: auto; }
  .sheet .scorecard { margin-bottom: auto; }
}

/* In a laptop's window, its second row takes room from the gaps, and its third from the hints. */
@media (min-width: 60.01rem) and (max-height: 56rem) {
  aside:has(li:nth-child(4)) { gap: 0.5rem; }
  aside:has(li:nth-child(7)) .hint { display: none; }
}

.go, .pass { min-height: 3rem; padding: 0 0.4rem; line-height: 1.15; white-space: normal; }
.go { font-size: 1.1rem; font-weight: 700; }
.pass { border: 1px solid var(--edge); }
.vacancy { border: 1px dashed var(--edge); border-radius: var(--radius); }

/* A phone gives a tap to the nearest thing that responds to one, which mustn't be the main button. */
.vacancy:active { border-color: var(--faint); }

@media (max-width: 60rem) {
  /* That's room for the main button, which floats here, and for a row of the replay's controls. */
  :root { --below-picture: 7.2rem; }
  .ground { grid-template: "header" "arena" "energy" "aside" / minmax(0, 1fr); min-height: 0; padding: 0.6rem 0.6rem 0.7rem; }
  .desk { grid-template: "changes" "entries" / minmax(0, 1fr); padding: 0 0.6rem 4.5rem; }
  .picture { height: min(84vw, 26rem); }
  aside > footer { position: fixed; z-index: 1; inset: auto 0.6rem 0.6rem; border-radius: var(--radius); background: var(--night); box-shadow: 0 0.3rem 0.8rem 0.7rem var(--night); }
  .go[aria-disabled="true"] { opacity: 1; filter: brightness(0.6); }
}
