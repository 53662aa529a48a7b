path { fill: none; }
text { text-anchor: middle; font-weight: 700; }

.ballast { stroke: #dcc9a0; stroke-width: 18; }
.sleepers { stroke: #b39470; stroke-width: 13; stroke-dasharray: 3 6; }
.rail { stroke: #66727c; stroke-width: 1.6; }

.post-line { stroke: #d6bf8e; stroke-width: 1.5; stroke-dasharray: 3 6; }
.post { fill: #7d6842; font-size: 13px; }

.sign rect { fill: var(--paper); stroke: var(--ink); stroke-width: 1.5; }
.sign text { fill: var(--ink); font-size: 17px; }
.sign.chosen rect { fill: var(--ink); }
.sign.chosen text { fill: var(--paper); }

.switch path { stroke: var(--brass); stroke-width: 6; stroke-linecap: round; }
.switch circle { fill: var(--ink); }
.switch text { fill: var(--paper); font-size: 12px; }
.switch.held path { stroke: var(--harm); }
.switch.held circle { fill: var(--harm); }
