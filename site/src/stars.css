.stars, .stars span { display: inline-flex; gap: 0.1em; color: #9aa5ab; }
.stars :global(svg) { width: 1em; height: 1em; }
.stars .earned :global(svg) { color: #d9940a; fill: var(--brass); }
