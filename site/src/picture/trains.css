.tag { fill: var(--paper); stroke: var(--ink); }
.wagon text { fill: var(--ink); font-size: 11.5px; font-weight: 700; text-anchor: middle; }
.plaster { fill: #ffe3c4; stroke: var(--harm); stroke-width: 1.5; stroke-linejoin: round; }
.pointer { fill: var(--primary); stroke: #fff; stroke-width: 2; stroke-linejoin: round; }

.outline rect { fill: #fffaf099; stroke: #8a7550; stroke-width: 1.2; stroke-dasharray: 4 3; }
