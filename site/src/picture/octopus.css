.octopus {
  --skin: #f0678f;
  --skin-edge: #a82e58;
  --skin-pale: #ffc2cf;

  stroke-linecap: round;
  stroke-linejoin: round;
}

.pool { fill: #74d3c9; stroke: #e6faf3; stroke-width: 7; }

.lever { stroke: #4d606e; stroke-width: 5; }
.lever-frame, .pupil { fill: var(--ink); }
.knob, .plate circle { fill: var(--brass); }
.plate text { fill: var(--ink); font-size: 13px; font-weight: 700; text-anchor: middle; }
.plate.held circle { fill: var(--harm); }
.plate.held text { fill: var(--paper); }

.arm-edge, .arm, .suckers, .curl, .mouth, .brows { fill: none; }
.arm-edge { stroke: var(--skin-edge); stroke-width: 16; }
.arm { stroke: var(--skin); stroke-width: 12.5; }
.suckers { stroke: var(--skin-pale); stroke-width: 4.5; stroke-dasharray: 0 11; translate: 0 2px; }
.curl { stroke: var(--skin); stroke-width: 6; }

.mantle { fill: var(--skin); stroke: var(--skin-edge); stroke-width: 2; }
.cheek { fill: var(--skin-pale); opacity: 0.7; }
.eye { fill: #fff; }
.mouth, .brows { stroke: #6b1636; stroke-width: 3; }
.alarmed .mouth, .delighted .mouth { fill: #6b1636; }

.cap { rotate: -7deg; transition: translate 0.2s, rotate 0.2s; }
.alarmed .cap { translate: 0 -16px; rotate: 9deg; }
.glum .cap { translate: 0 8px; rotate: -16deg; }
