p { margin: 0 0 0.3rem; font-size: 0.9rem; }
ul { display: grid; grid-template-columns: repeat(auto-fit, minmax(6rem, 1fr)); gap: 0.3rem; margin: 0; padding: 0; }
li { display: grid; align-content: start; margin: 0; text-align: center; }

button:enabled { border: 1.5px solid var(--ink); background: #fff; color: var(--ink); font-weight: 700; }
button:enabled:hover { background: var(--ink); color: var(--paper); }
small { color: var(--muted-foreground); font-size: 0.75rem; }
.blocked { color: var(--harm); }

.pulling { display: flex; flex-wrap: wrap; align-items: center; gap: 0.5rem 1rem; }
