@import "stet/look";

@palette { color: #2f7434 }

:root {
  --radius: 10px;
  --font-size: 15px;
  --font-heading: "Iowan Old Style", "Palatino Linotype", Palatino, Georgia, serif;
  --paper: light-dark(#f6f0dc, #161d15);
  --panel: light-dark(#fffcf2, #212b20);
  --rule: light-dark(#e2d8b8, #384535);
  --leaf: light-dark(#23582c, #b5dd8f);
  --tulip: light-dark(#b9271f, #ff9a8f);
}

html, body { background: var(--paper) }

/* The garden is as large as the window's height allows, and the rest goes beside it. */
main {
  display: grid;
  grid-template:
    "garden title" auto
    "garden panel" 1fr / minmax(0, max(26rem, (100dvh - 5.5rem) * 112 / 92)) 22rem;
  gap: 0.9rem 1.5rem;
  justify-content: center;
  padding: 1.1rem 1.25rem 0.5rem;
  outline: none;
}

main > header { grid-area: title }
main > header p { margin: 0.3rem 0 0; color: var(--muted-foreground) }
h1 { margin: 0; color: var(--leaf); font-size: 2.1rem; line-height: 1.1 }
h2 { margin: 0; font-family: var(--font-heading); font-size: 1.45rem }

#name { display: none; font-family: var(--font-heading) }

.garden { grid-area: garden }

aside {
  grid-area: panel;
  display: grid;
  gap: 1.1rem;
  align-self: start;
  padding: 1.1rem;
  border: 1px solid var(--rule);
  border-radius: 18px;
  background: var(--panel);
}

aside p { margin: 0 }

/* A name on the left, and its figure on the right. */
.caption { display: flex; justify-content: space-between; align-items: baseline }
.caption b { font-variant-numeric: tabular-nums }

@media (max-height: 680px) {
  aside { gap: 0.8rem; padding-block: 0.8rem }
}

@media (max-width: 760px), (orientation: portrait) {
  main { display: block; padding: 0.6rem }
  main > header { display: flex; flex-wrap: wrap; column-gap: 0.6rem; align-items: baseline; margin-bottom: 0.6rem }
  main > header p { display: none }
  main > header nav { width: 100% }
  h1 { margin-right: auto; font-size: 1.25rem }

  /* The panel's heading is below the controls here, so the garden's name goes by the title too. */
  #name { display: block }

  /* This lets a message follow the window down to the toolbar. */
  .garden { display: contents }

  /* The controls come first, so that they're on the screen along with the garden. */
  aside { gap: 0.7rem; padding: 0.7rem 0.9rem }
  aside hgroup { order: 1 }
}

/* A touch screen's controls are larger, so the gaps give up the room that the main button needs. */
@media (max-width: 760px) and (pointer: coarse) {
  main { padding-top: 0.3rem }
  main > header { margin-bottom: 0.4rem }
  aside { gap: 0.5rem; padding-top: 0.4rem }
}
