.transport { display: flex; flex-wrap: wrap; align-items: center; gap: 0.4rem; }
.transport input { flex: 1 1 9rem; width: auto; margin-inline: 0.6rem; }
.transport [aria-pressed="true"] { background: var(--ink); color: var(--paper); }

.speedometers { display: flex; flex-wrap: wrap; gap: 0.4rem; margin: 0; padding: 0; }

.speedometers li {
  display: grid;
  grid-template-columns: auto 1fr;
  gap: 0 0.35rem;
  flex: 1 1 7.25rem;
  max-width: 12rem;
  margin: 0;
  padding: 0.4rem;
  border: 1px solid var(--border);
  border-radius: var(--radius);
  background: #fff;
  font-size: 0.8rem;
  line-height: 1.25;
  white-space: nowrap;
}

.speedometers :global(.wagon-icon) { grid-row: span 2; }
.waiting { opacity: 0.6; }
.speed { font-variant-numeric: tabular-nums; }
.gauge { grid-column: span 2; height: 5px; margin-top: 0.25rem; border-radius: 3px; background: var(--primary); }
.gentle .gauge { background: var(--gentle); }

.outdated, .aside { margin: 0; color: var(--short); font-size: 0.9rem; }

.log { display: flex; flex-wrap: wrap; gap: 0.3rem; font-size: 0.8rem; }
.line { width: auto; padding: 0.2rem 0.6rem; border-radius: 0.5rem; }
.coupling { background: #e0f4e6; color: #0f6442; }
.bump, .stray { background: #ffe3dd; color: #a3251a; }
