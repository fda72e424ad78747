section { display: grid; grid-template-columns: minmax(0, 1fr); gap: 8px; padding: 12px 14px; }
section + section { border-block-start: 1px solid var(--line); }
h2.caption { color: var(--kind, var(--muted-foreground)); }

.title { display: flex; gap: 4px; }
.name-field { flex: 1; min-width: 0; font-size: 16px; font-weight: 700; }

.mirrors button { width: 100%; padding-inline: 4px; }

.empty { margin: 14px; }

.aiming { display: grid; grid-template-columns: 1fr 84px; gap: 8px; align-items: center; }
.aiming .fields { grid-template-columns: minmax(0, 1fr); gap: 4px; }
