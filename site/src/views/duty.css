section { display: grid; gap: 8px; padding: 12px 14px; border-block: 1px solid var(--line); }
section + section { border-block-start: none; }

.ways, ul { display: grid; gap: 4px; margin: 0; padding: 0; }
.ways { margin-block-end: 4px; }
li { display: flex; align-items: center; justify-content: space-between; }
.keep-outs { --gap: 4px; min-height: 26px; }
form button { width: 100%; }
.two-wide { grid-column: span 2; padding-inline: 4px; }
