.bar { display: flex; flex-wrap: wrap; align-items: center; gap: 0.2rem 1rem; font-size: 0.85rem; }
p { margin: 0; }

.releases { display: flex; flex-wrap: wrap; gap: 0.25rem; margin: 0; padding: 0; border: 0; box-shadow: none; overflow: visible; }

.releases :global([role="tab"]) {
  height: auto;
  min-height: 1.8rem;
  margin: 0;
  padding: 0 0.7rem;
  border: 0;
  border-radius: 1rem;
  background: var(--muted);
  box-shadow: none;
  color: var(--ink);
  font-size: inherit;
}

.releases :global([aria-selected="true"]) { background: var(--ink); color: var(--paper); }
.releases :global([role="tab"]:is(:disabled, [aria-disabled="true"])) { opacity: 0.7; text-decoration: line-through; }
.releases small { color: inherit; font-weight: 400; }

.warning { flex: 1 1 18rem; line-height: 1.2; color: var(--short); }
.booking { margin-inline-start: auto; }

@media (max-width: 40rem) {
  .booking { margin-inline-start: 0; }
}
