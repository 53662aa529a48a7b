.string { display: flex; gap: 0.4rem; margin: 0; padding: 2px; border: 0; box-shadow: none; overflow-x: auto; }

.string :global([role="tab"]) {
  display: grid;
  grid-template-columns: auto 1fr;
  align-content: start;
  gap: 0 0.35rem;
  flex: 1 0 auto;
  max-width: 12rem;
  height: auto;
  margin: 0;
  padding: 0.4rem 0.45rem;
  border: 2px solid var(--border);
  border-radius: var(--radius);
  background: #fff;
  box-shadow: none;
  color: var(--ink);
  font-size: 0.8rem;
  line-height: 1.25;
  text-align: start;
}

.string :global([aria-selected="true"]) { border-color: var(--primary); background: #ffeef1; }
.string :global(.wagon-icon) { grid-row: span 2; }
.shove { color: var(--muted-foreground); font-weight: 400; }

.verdict {
  grid-column: span 2;
  margin-top: 0.2rem;
  border-radius: 0.35rem;
  background: #dcebf5;
  line-height: 1.45;
  text-align: center;
}

.verdict.trouble { background: #ffd9d1; color: #a3251a; }
.verdict.good { background: #d6f0de; color: #0f6442; }
.verdict.stale { background: var(--muted); color: var(--muted-foreground); }
.legend { margin: -0.6rem 2px -0.3rem; color: var(--muted-foreground); font-size: 0.75rem; }

.controls, .aiming { display: flex; flex-wrap: wrap; align-items: end; gap: 0.6rem 1.5rem; }
.aiming { flex: 1 1 36rem; margin: 0; padding: 0; }
.choice p { margin: 0 0 0.3rem; font-size: 0.9rem; }
.push { flex: 1 1 20rem; }
.forecast { margin-left: 0.3rem; color: var(--gentle); }

.sidings, .slider { display: flex; align-items: center; gap: 0.25rem; }
.sidings button { width: 2.25rem; min-width: 0; padding: 0; color: var(--muted-foreground); }
.sidings .ordered { border: 1.5px solid var(--ink); background: #fff; color: var(--ink); }
.sidings button[aria-pressed="true"] { background: var(--ink); color: var(--paper); }
.slider input { flex: 1; min-width: 0; }
.go { flex: 0 0 13rem; height: 3.2rem; font-size: 1.05rem; font-weight: 700; }

.orders, .orders ul { display: flex; flex-wrap: wrap; align-items: center; gap: 0.3rem 1.1rem; }
.orders { font-size: 0.85rem; }
.orders ul { margin: 0; padding: 0; list-style: none; }
.orders li { margin: 0; }
.orders span, .orders small { color: var(--muted-foreground); }

/* On a smaller desk the cards shrink, and then wrap, so that the whole string stays in sight. */
@container (max-width: 74rem) {
  .string { display: grid; grid-template-columns: repeat(auto-fill, minmax(6.85rem, 1fr)); gap: 0.25rem; }
  .string :global([role="tab"]) { gap: 0 0.2rem; padding: 0.35rem 0.25rem; font-size: 0.72rem; }
  .string :global(.wagon-icon) { width: 1.5rem; height: 1.7rem; }
}

@media (max-width: 40rem) {
  .choice, .go { flex: 1 1 100%; }
  .sidings button { flex: 1; width: auto; }
  .forecast { font-size: 0.8rem; }
}
