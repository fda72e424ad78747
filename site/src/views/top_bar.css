header { display: flex; flex-wrap: wrap; align-items: center; gap: 6px 14px; padding-block: 12px; }
header > * { margin-block: 0; }
h1 { display: flex; align-items: center; gap: 10px; font-size: 19px; }
h1 :global(svg) { color: #e6bd62; }
.tools { display: flex; gap: 4px; margin-inline-start: auto; }

.verdict { padding: 2px 12px; border-radius: 99px; background: #56dba022; color: var(--good); font-weight: 700; }
.verdict.bad { background: #ff6b7822; color: var(--bad); }

@media (width < 720px) {
  header { column-gap: 4px; }
  .tools { gap: 0; }
  .tools > :global(button) { padding-inline: 6px; }
}
