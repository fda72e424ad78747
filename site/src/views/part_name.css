.name { display: inline-flex; align-items: center; gap: 7px; width: auto; font-weight: 600; white-space: normal; }
.name::before { content: ""; flex: none; width: 9px; height: 9px; border-radius: 50%; background: var(--kind); }
small { flex: none; color: var(--muted-foreground); font-weight: 400; }
