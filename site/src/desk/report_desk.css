.report { display: flex; flex-wrap: wrap; gap: 0.5rem; }
h2, h3, p { margin: 0; }

.summary { flex: 0 0 15rem; }
.summary :global(.stars) { font-size: 2rem; }
.summary h2 { font-size: 1.25rem; }
.totals { color: var(--muted-foreground); font-size: 0.85rem; }
.late { color: var(--short); font-size: 0.85rem; }

.ticket {
  flex: 1 1 10rem;
  max-width: 16rem;
  padding: 0.45rem 0.65rem;
  border: 1px solid var(--border);
  border-top: 4px solid var(--gentle);
  border-radius: 4px 4px var(--radius) var(--radius);
  background: #fff;
  font-size: 0.8rem;
}

.ticket h3 { margin-bottom: 0.2rem; font: 700 0.9rem var(--font-sans); }
.ticket small { color: var(--muted-foreground); font-weight: 400; white-space: nowrap; }
.stays { border-top-color: var(--harm); }
.bump { color: var(--harm); }
.gap { color: var(--short); }
.clean { color: var(--gentle); }

@media (max-width: 40rem) {
  .summary { flex-basis: 100%; text-align: center; }
  .ticket { max-width: none; }
}
