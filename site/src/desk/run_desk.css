.transport { display: flex; flex-wrap: wrap; align-items: center; gap: 0.4rem; }
.transport input { flex: 1 1 9rem; width: auto; margin-inline: 0.6rem; }
.transport [aria-pressed="true"] { background: var(--ink); color: var(--paper); }

.log { display: flex; flex-wrap: wrap; gap: 0.3rem; font-size: 0.8rem; }
.log p { margin: 0; padding: 0.2rem 0.6rem; border-radius: 0.5rem; }
.quiet { color: var(--muted-foreground); }
.coupling { background: #e0f4e6; color: #0f6442; }
.bump, .stray { background: #ffe3dd; color: #a3251a; }
