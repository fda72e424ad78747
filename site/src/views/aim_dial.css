svg { display: block; width: 100%; max-width: 240px; cursor: crosshair; touch-action: none; user-select: none; }
.sky { fill: #15213a; stroke: #4a618f; stroke-width: 1.5; }
.grid { fill: none; stroke: #8496bb50; }
text { fill: #b4c4e4; font-size: 15px; text-anchor: middle; }
line { stroke: white; stroke-width: 2; }
.knob { fill: var(--kind); stroke: white; stroke-width: 2.5; cursor: grab; }
