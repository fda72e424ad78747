header { display: flex; flex-wrap: wrap; align-items: center; gap: 4px; margin-block-end: 6px; }
header :global([role="tablist"]) { margin-inline-end: auto; max-width: 100%; }
p { margin-block-start: 10px; color: var(--muted-foreground); font-size: 12px; }

@media (width < 720px) {
  header :global([role="tab"]) { flex: 1 1 auto; font-size: 12px; line-height: 1.2; white-space: normal; }
}
