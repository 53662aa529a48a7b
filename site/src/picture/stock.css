.stock { stroke: var(--ink); stroke-width: 1.3; stroke-linejoin: round; stroke-linecap: round; }

.coral { --paint: #ff8566; --cargo: #e2437a; }
.kelp { --paint: #5fb356; --cargo: #26734a; }
.ink { --paint: #5c50b5; }
.pearls { --paint: #f4b731; }
.van { --paint: #fffaf0; }
.cage { --paint: #8fd8f2b0; }
.engine { --paint: #16808f; }
.buffer { --paint: var(--harm); }

.body { fill: var(--paint); }
.sprigs { fill: none; stroke: var(--cargo); stroke-width: 3.2; }
.pearl { fill: #fff; stroke-width: 0.9; }
.gleam { stroke: #a49bee; stroke-width: 2; }
.bars { stroke-width: 1; }
.frame { fill: none; stroke-width: 3; }
.wheel { fill: #c9d3d8; stroke-width: 2.4; }
.iron { fill: var(--ink); }
.trim { fill: var(--brass); }
.steam { fill: #fff; stroke: none; opacity: 0; }

.wagon-icon { width: 2.4rem; height: 2rem; flex: none; }

@media (prefers-reduced-motion: no-preference) {
  .steam { animation: steam 2.4s ease-out infinite; }
}

@keyframes steam { from { opacity: 0.95; } to { translate: -10px -16px; } }
