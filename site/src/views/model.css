#model {
  position: absolute;
  inset: 0;
  width: 100%;
  height: 100%;
  cursor: grab;
  touch-action: none;
  outline-offset: -2px;
}

.tile {
  fill: color-mix(in srgb, var(--kind) var(--light), #070b16);
  stroke: color-mix(in srgb, var(--kind) var(--light), #39435c);
  stroke-width: 0.7;
  stroke-linejoin: round;
}

.tile.wing { stroke: #8fb0ff; }
.tile.chosen { stroke: #ffffffb0; }
.cells { fill: none; stroke: #8fb0ff; stroke-opacity: 0.3; stroke-width: 0.6; }
.beam, .scorch, .sight, .hit { pointer-events: none; }
.scorch { fill: #ff3348; fill-opacity: 0.85; }

.beam { opacity: 0.5; }
.beam.blocked { --kind: var(--bad); opacity: 0.7; }
.beam.chosen { opacity: 1; }
stop { stop-color: var(--kind); }
.rim { fill: none; stroke: var(--kind); stroke-opacity: 0.6; }

.sight { stroke: white; stroke-width: 1.2; stroke-dasharray: 3 3; }
.hit { fill: white; stroke: #ff3348; stroke-width: 2.5; }

.legend { position: absolute; inset: 12px auto auto 14px; display: grid; color: var(--muted-foreground); font-size: 12px; pointer-events: none; }
.legend .caption { color: var(--foreground); }

.axes { position: absolute; inset: auto auto 0 6px; width: 88px; pointer-events: none; }
.axes line { stroke: #8496bb; }
.axes text { fill: #b4c4e4; font-size: 11px; text-anchor: middle; }
