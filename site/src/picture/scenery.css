.cloud { fill: #fff; opacity: 0.85; }
.hill { fill: #a9c77d; stroke: #a9c77d; stroke-width: 22; stroke-linejoin: round; }

.gull, .wave, .grain, .surf, .tuft, .starfish, .pole, .gusts path {
  fill: none;
  stroke-linecap: round;
  stroke-width: 2;
}

.gull { stroke: #4b6b7c; }
.grain { stroke: #dfc998; }
.tuft { stroke: #7ba356; }
.starfish { stroke: #f0955c; stroke-width: 5; }
.pole { stroke: var(--ink); stroke-width: 3; }
.surf { stroke: #e6faf3; stroke-width: 14; }
.wave { stroke: #d8f6ef; opacity: 0.7; }
.night .wave { opacity: 0.4; }

.sock { transition: rotate 0.8s; }
.gusts path { stroke: #fff; stroke-width: 3; opacity: 0; }

@media (prefers-reduced-motion: no-preference) {
  .wave, .boat { animation: bob 3s ease-in-out infinite alternate; }
  .flutter { animation: flutter 0.4s ease-in-out infinite alternate; }
  .gusts path { animation: gust 3.6s linear infinite; }
  .gusts.against path { animation-direction: reverse; }
  .gusts.strong path { animation-duration: 1.9s; }
}

@keyframes bob { to { translate: 6px 2px; } }
@keyframes flutter { from { rotate: -4deg; } to { rotate: 4deg; } }
@keyframes gust { 50% { opacity: 1; } to { translate: 300px 0; } }
