.coupling { color: var(--gentle); }
.bump, .stray { color: var(--harm); }

text {
  fill: currentColor;
  stroke: var(--paper);
  stroke-width: 6;
  stroke-linejoin: round;
  paint-order: stroke;
  font-size: 16px;
  font-weight: 700;
  text-anchor: middle;
}

.bump text, .stray text { font-size: 18px; }
circle { fill: none; stroke: currentColor; stroke-width: 9; stroke-dasharray: 0.25 0.75; opacity: 0; }

@media (prefers-reduced-motion: no-preference) {
  circle { animation: sparks 0.5s ease-out; }
  text { animation: pop 0.2s ease-out; }
}

@keyframes sparks { from { opacity: 1; r: 4px; } to { r: 28px; } }
@keyframes pop { from { opacity: 0; translate: 0 14px; } }
