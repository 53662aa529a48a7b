@import "stet/look";

@palette { color: #c93f68; gray: warm }

:root {
  color-scheme: light;
  --radius: 10px;
  --font-sans: ui-rounded, "Nunito", "Trebuchet MS", "Liberation Sans", system-ui, sans-serif;
  --font-heading: "Rockwell", Georgia, "DejaVu Serif", serif;

  --deep: #12303f;
  --ink: #22394a;
  --paper: #fffaf0;
  --brass: #f4b731;
  --gentle: #16875a;
  --harm: #cf3527;
  --short: #9a5b00;
}

:root, body { background: var(--deep); }
main.light { background: none; color: var(--ink); }

/* A siding's letter, drawn like its sign in the yard. */
.letter {
  display: inline-block;
  width: 1.5em;
  border-radius: 0.35em;
  background: var(--ink);
  color: var(--paper);
  line-height: 1.5;
  text-align: center;
}
