figure { display: grid; gap: 2px; margin: 0; }
svg { width: 100%; height: 24px; }
pattern path { stroke: var(--muted-foreground); stroke-width: 0.7; }
.clear { color: var(--good); }
.blocked { color: var(--bad); }

.scale { position: relative; height: 18px; color: var(--muted-foreground); font-size: 11px; }
.scale span { position: absolute; }
.scale span:nth-child(2) { left: 25%; translate: -50%; }
.scale span:nth-child(3) { left: 50%; translate: -50%; }
.scale span:nth-child(4) { left: 75%; translate: -50%; }
.scale span:nth-child(5) { right: 0; }

figcaption { display: grid; grid-template-columns: 14px 1fr; gap: 2px 8px; font-size: 12px; }
figcaption svg { height: 16px; }
figcaption b { color: var(--foreground); }
p { margin: 0; color: var(--muted-foreground); font-size: 12px; }
