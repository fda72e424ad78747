.cases { display: flex; flex-wrap: wrap; gap: 4px; padding-block: 4px; }
.case { gap: 5px; background: #ff6b7814; border: 1px solid transparent; font-size: 12px; font-weight: 400; }
.case:hover, .case.shown { border-color: #ff6b78a0; }
.case b { color: var(--bad); }
