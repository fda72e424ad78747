.shelf { display: flex; flex-wrap: wrap; align-items: center; padding: 4px 8px 4px 14px; border-block-end: 1px solid var(--line); }
button { flex: 1; flex-direction: column; gap: 2px; height: auto; padding: 5px 2px; font-size: 12px; white-space: nowrap; }
button :global(svg) { width: 18px; height: 18px; color: var(--kind); }

@media (width < 720px) {
  .shelf { padding-inline: 8px 2px; }
  button { font-size: 10px; }
}
