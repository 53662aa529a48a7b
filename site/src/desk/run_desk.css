.transport { display: flex; flex-wrap: wrap; align-items: center; gap: 0.4rem; }
.transport input { flex: 1 1 9rem; width: auto; margin-inline: 0.6rem; }
.transport [aria-pressed="true"] { background: var(--ink); color: var(--paper); }
