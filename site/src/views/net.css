svg { display: block; width: 100%; touch-action: none; user-select: none; }

.face rect { fill: #15213a; stroke: #4a618f; stroke-width: 1.5; }
.face text { fill: #b4c4e4; font-size: 18px; font-weight: 700; }
.face tspan { fill: #8496bb; font-size: 14px; font-weight: 400; }

.wing-outline { fill: #3f6fe0; fill-opacity: 0.3; stroke: #6d96f5; stroke-dasharray: 5 4; }
.wing-outline circle { fill-opacity: 1; stroke: none; }

.trouble-link { stroke: var(--bad); stroke-width: 2.5; stroke-dasharray: 1 6; stroke-linecap: round; }

.piece { cursor: grab; outline: none; }
.halo { fill: transparent; stroke-width: 2.5; }
.troubled .halo { fill: #ff5d6c30; stroke: var(--bad); }
.shape { fill: var(--kind); fill-opacity: 0.3; stroke: var(--kind); stroke-width: 2; }
.piece:hover .shape { fill-opacity: 0.5; }
.piece[aria-pressed="true"] .shape { fill-opacity: 0.8; stroke: white; stroke-width: 3; }
.aim { fill: white; stroke: white; stroke-width: 2; stroke-linecap: round; }

.piece text {
  fill: #d5def2;
  stroke: #0d1526;
  stroke-width: 4;
  stroke-linejoin: round;
  paint-order: stroke;
  font-size: 15px;
  text-anchor: middle;
  pointer-events: none;
}

.piece[aria-pressed="true"] text { fill: white; font-weight: 700; }

p { margin: 0; padding: 0 14px 8px; color: var(--muted-foreground); font-size: 12px; }
.green { color: var(--good); font-weight: 700; }
