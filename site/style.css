@import "stet/look";

/* İznik cobalt. The build works out the page's other colors from it. */
@palette { color: #1f4e9e; gray: warm }

:root {
  --font-heading: "Iowan Old Style", "Palatino Linotype", Palatino, Georgia, "Liberation Serif", serif;
  --radius: 0.5rem;
  --background: light-dark(#faf7f0, #12100d);

  /* Each outcome has the same color wherever it's drawn. */
  --accepted: light-dark(#1f4e9e, #7ba4ee);
  --faults: light-dark(#c63d26, #f08a72);
  --kiln-losses: light-dark(#9a9185, #857e75);
  --waiting: light-dark(#1b9198, #4cc3c9);
  --bisque: light-dark(#ece3d2, #2f2b25);
}

h1 { font-size: 2.1rem }
h2 { font-family: var(--font-heading); font-size: 1.5rem }
main > section { border-top: 0 }
.brand { flex: none; font-family: var(--font-heading); font-size: 1.25rem; white-space: nowrap }

/* A name or a motif may be long, and have no spaces to wrap at. What follows a label is the reason
   that its field was refused. */
h1, h2, h3, p, td.wrap, .list > li > div, .notices, label + * { overflow-wrap: anywhere }
td.wrap, td.wrap .row-link { min-width: 4.5rem }

/* An in-pane table's rows become cards when it's under 48rem wide. So a table is kept under that
   until the window has room for all its columns, in a touch screen's larger type. */
@media screen and (width < 60rem) {
  .in-pane { max-width: 47.5rem }
}

@media screen and (width < 73rem) {
  .wide-table { max-width: 47.5rem }
}

/* When the top bar is short of room, its icons go, and the reader's name gives way. */
@media (48rem < width < 60rem) {
  .shell > header > nav svg { display: none }
}

.shell > header > .row { flex: 0 1 auto; flex-wrap: nowrap; min-width: 0 }
.shell > header > nav, .shell > header > .row > :not(.own-name) { flex-shrink: 0 }

.own-name {
  max-width: 12rem;
  overflow: hidden;
  text-overflow: ellipsis;
  white-space: nowrap;
}

form { max-width: none }

.side-by-side {
  display: grid;
  grid-auto-flow: column;
  grid-auto-columns: minmax(0, 1fr);
  gap: 0.75rem;
}

.side-by-side input { width: 100%; min-width: 0 }
tr:has(.withdrawn) > td:not(.wrap) { color: var(--muted-foreground); text-decoration: line-through }

/* A tile fills the width that it's given, or else --tile-size. */
.tile {
  display: block;
  flex: none;
  width: var(--tile-size, auto);
  aspect-ratio: 1;
  border-radius: 4%;
  background-size: cover;
  box-shadow: 0 0 0 1px rgb(23 38 77 / 0.14);
  print-color-adjust: exact;
}

.brand .tile { --tile-size: 1.75rem }
.pattern-tulip { background-image: url(/tiles/tulip.svg) }
.pattern-carnation { background-image: url(/tiles/carnation.svg) }
.pattern-rosette { background-image: url(/tiles/rosette.svg) }
.pattern-saz_leaf { background-image: url(/tiles/saz_leaf.svg) }
.pattern-three_pearls { background-image: url(/tiles/three_pearls.svg) }
.pattern-star { background-image: url(/tiles/star.svg) }
.pattern-cypress { background-image: url(/tiles/cypress.svg) }
.pattern-spiral { background-image: url(/tiles/spiral.svg) }

.sign-in { width: 100%; max-width: 24rem; margin-inline: auto }
.signed-out { visibility: hidden }
.sign-in-again { width: 26rem; border: 0; background: none; box-shadow: none }
.sign-in-again[open] { display: grid; gap: 1rem }
.sign-in-again > .row { order: -1 }
.sign-in-again::backdrop { background: var(--background) }
