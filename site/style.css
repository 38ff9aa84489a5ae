@import "stet/look";

@palette { color: #e8b04a; gray: warm }

:root {
  --radius: 10px;
  --font-heading: "Iowan Old Style", "Palatino Linotype", Palatino, Georgia, serif;
  --night: #131d19;
  --panel: #1d2b25;
  --groove: #33473d;
  --amber: #f0c060;
}

.page.dark {
  --secondary: var(--groove);
  --popover: var(--panel);
  --card: var(--panel);
  --background: var(--panel);
}

body, .page { background: var(--night); }
body { min-height: 100dvh; }

h1, h2, h3, p { margin: 0; }
h1 { font-size: 1.6rem; color: #f6ecd0; white-space: nowrap; }
h2 { font-size: 1.2rem; }

.page {
  /* The valley is as wide as it can be while it and its toolbar still fit the window's height. */
  --valley-width: max(44rem, (100dvh - 11.5rem) * 53 / 35);
  max-width: calc(var(--valley-width) + 22rem);
  margin: 0 auto;
  padding: 0 1rem;
}

.page > header { display: flex; align-items: center; gap: 0 1rem; min-height: 3.5rem; }

.lost-save { margin-bottom: 0.6rem; }

main { display: grid; grid-template-columns: minmax(0, 1fr) 19rem; gap: 1rem; }

.table-top, aside { display: flex; flex-direction: column; gap: 0.6rem; }

.table-top { container-type: inline-size; }

/* The side takes its height from the valley, so a long herd scrolls and the page doesn't. */
aside { contain: size; }

aside > section { padding: 0.8rem 0.9rem; border-radius: 14px; background: var(--panel); }

#valley {
  display: block;
  width: 100%;
  /* A finger on the valley plants, so it must never fill the screen and leave nothing to scroll by. */
  max-width: calc((100svh - 4rem) * 53 / 35);
  height: auto;
  margin-inline: auto;
  border-radius: 14px;
  user-select: none;
  /* Two fingers are the game's, to zoom with. One can scroll the page whenever it can't plant. */
  touch-action: pan-x pan-y;
}

#valley.planting { cursor: crosshair; touch-action: none; }

.whole-valley { align-self: center; }

@media (max-width: 60rem) {
  .page { padding: 0 0.5rem 1rem; }
  .page > header > p { display: none; }
  h1 { font-size: 1.15rem; }
  main { grid-template-columns: minmax(0, 1fr); }
  aside { contain: none; }
}
