.help { width: min(42rem, 100vw - 1rem); max-width: none; }
h2 { outline: none; }
li + li { margin-top: 0.4rem; }
