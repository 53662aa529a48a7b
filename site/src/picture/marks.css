.fast, .chalk, .gentle { fill: none; stroke-linecap: round; }
.fast { stroke: var(--primary); stroke-width: 4.5; stroke-dasharray: 5 9; }
.chalk, .gentle { translate: 0 3px; }
.chalk { stroke: #fff; stroke-width: 13; stroke-linecap: butt; }
.gentle { stroke: #21b876; stroke-width: 9; stroke-linecap: butt; }

.peg { cursor: grab; }
.peg path { fill: var(--paper); stroke: var(--gentle); stroke-width: 2; }
.peg text { fill: var(--gentle); font-size: 14px; font-weight: 700; text-anchor: middle; }
.peg.selected path { fill: var(--gentle); stroke: #fff; }
.peg.selected text { fill: #fff; }
