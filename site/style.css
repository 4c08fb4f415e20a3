@import "stet/look";

@palette { color: #c2410c; gray: warm }

:root {
  --radius: 8px;
  --font-heading: "Iowan Old Style", Charter, Georgia, "Liberation Serif", serif;
  --figures: ui-monospace, "SF Mono", Menlo, Consolas, "Liberation Mono", monospace;
  --paper: light-dark(#f6f1e4, #181715);
  --leaf: light-dark(#fffdf7, #22201d);
  --rule: light-dark(#ddd4bd, #3d3933);
  --good: light-dark(#1b6e3c, #74d99a);
  --bad: light-dark(#b3261e, #ff9288);
  --back: light-dark(#1d62b0, #82b9f7);
  --fore: light-dark(#b83c0a, #ffa271);
  --side: light-dark(#6b3fa8, #c9a8f7);
  --sky: light-dark(#d9ebf7, #18242f);
  --earth: light-dark(#e1e6c0, #2c3322);
  --yellow: light-dark(#f6b81e, #cf9a16);
}

html, body { background: var(--paper) }

main { max-width: 88rem; margin-inline: auto; padding: clamp(0.6rem, 2vw, 1.5rem) }

h1, h2, p { margin: 0 }
h2 { font-family: var(--font-heading); font-size: 1.35rem }

/* These may hold a name that has no spaces in it. */
p, label { overflow-wrap: anywhere }

/* A leaf of the field book. */
.leaf {
  display: grid;
  grid-template-columns: minmax(0, 1fr);
  gap: 0.9rem;
  padding: clamp(0.8rem, 2vw, 1.25rem);
  border: 1px solid var(--rule);
  border-radius: 12px;
  background: var(--leaf);
}

/* Two fields of a form, side by side. */
.pair { display: grid; grid-template-columns: repeat(2, minmax(0, 1fr)); gap: 1rem; align-items: start }
form details { border-bottom: 0 }
