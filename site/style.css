@import "stet/look";

@palette { color: #c8492b; gray: warm }

/* A color that two rules share has a name here. One that a single rule uses is written there, and
   so are the colors of the drawings in art/. */
:root {
  --font-heading: "Iowan Old Style", "Palatino Linotype", Georgia, "DejaVu Serif", serif;

  /* The dark page, and what's on it. */
  --sea: #0a1d29;
  --tile: #0f2b3b;
  --tile-sheer: #0f2b3bd9;
  --tile-control: #28506a;
  --track: #28485a;
  --bright-text: #ffe9cf;
  --quiet-text: #a9c0cc;
  --coral: #f58a5e;
  --coral-text: #ffb499;
  --good-news: #8fe8b4;

  /* The panel, and anything else that's on paper. */
  --paper: #faf3e3;
  --ink: #2b2620;
  --paper-rule: #cdbf9f;
  --discovery: #ffe08a;
  --wet-mark: #12688c;

  /* Inkling's moods. */
  --delighted: #ff7d8c;
  --amused: #fba24f;
  --bored: #b79c94;
  --sulking: #9a84c0;
}

html, body { background: var(--sea); }
h2 { margin: 0; font-family: var(--font-heading); font-size: 1.1rem; }
svg { stroke-linecap: round; stroke-linejoin: round; }

.page {
  display: grid;
  gap: 0.9rem;
  max-width: 86rem;
  margin: auto;
  padding: 0.9rem 1.25rem 3rem;
  background: none;
}

main {
  display: grid;
  grid-template: "trials trials" auto "stage panel" auto "route panel" 1fr / minmax(0, 1fr) 25rem;
  gap: 0.9rem;
}

.stage-area { grid-area: stage; }  /* A sticky stage would slide out of a bare grid area. */
.stage { position: relative; border-radius: 1rem; overflow: hidden; }
.stage > svg { display: block; width: 100%; }

.panel {
  grid-area: panel;
  display: flex;
  flex-direction: column;
  gap: 0.6rem;
  padding: 1.1rem;
  border-radius: 1rem;
  background: var(--paper);
  color: var(--ink);
  outline: none;
}

.panel :is(h2, h3, p) { margin: 0; }
.panel h2 { font-size: 1.35rem; }

.tile {
  display: grid;
  align-content: start;
  gap: 0.5rem;
  margin: 0;
  padding: 0.6rem 0.75rem;
  border-radius: 0.75rem;
  background: var(--tile);
}
.tile h3 { margin: 0; font-size: 0.9rem; }

/* The button that moves the day along. A pinned one stays in sight, however long its panel is. */
.onward { min-height: 2.9rem; font-size: 1rem; }
.pinned {
  position: sticky;
  bottom: 0.6rem;
  margin-top: auto;
  box-shadow: 0 0.25rem 0 0.5rem var(--paper);
}

/* The room that the pinned controls take at the foot of the screen. Whatever gets the focus is
   scrolled clear of it, and a dinner's steps fit above it. */
.panel { --pinned-room: 4.5rem; }
.panel:has(.prawn-picker) { --pinned-room: 8rem; }
.panel:has(.pinned) :not(.pinned, .pinned *) { scroll-margin-bottom: var(--pinned-room); }

/* A line in a panel about a prawn or a souvenir, with its picture. */
.reward, .prawn-news, .boast {
  --badge-size: 1.6rem;
  display: flex;
  align-items: center;
  gap: 0.5rem;
  padding: 0.4rem 0.6rem;
  border-radius: 0.4rem;
  background: #d8eaf2;
  color: #0f4660;
  font-size: 0.82rem;
  font-weight: 600;
}

.mood-delighted { --mood: var(--delighted); }
.mood-amused { --mood: var(--amused); }
.mood-bored { --mood: var(--bored); }
.mood-sulking { --mood: var(--sulking); }

@media (max-width: 62rem) {
  .page { padding-inline: 0.6rem; }
  main { grid-template: "stage" "panel" "trials" "route" / minmax(0, 1fr); }
  .panel { padding: 0.8rem; }
}

/* scrolling.stet brings this mark to the top of the screen, wherever it's displayed. */
#line-up-mark { display: none; scroll-margin-top: 0.6rem; }

/* A phone on its side. The picture, whose ratio app.stet sets, is never taller than the screen,
   and stays beside the panel as that's scrolled. With the welcome it may be taller. */
@media (35rem <= width <= 62rem) and (height <= 30rem) {
  main {
    grid-template:
      "stage panel" "trials trials" "route route" /
      minmax(0, calc((100svh - 1.2rem) * var(--picture-ratio))) minmax(19rem, 1fr);
    column-gap: 0.6rem;
  }
  #line-up-mark { display: block; }
  .stage:not(:has(.welcome)) { position: sticky; top: 0.6rem; }
  main .stage .thought { --badge-size: max(1.1rem, 2.4vw); }
}
