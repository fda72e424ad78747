.pose-bar { grid-area: poses; display: flex; flex-wrap: wrap; align-items: center; gap: 6px; }
.caption { margin-inline-end: 6px; }
.pose { border-radius: 99px; padding-inline: 12px 6px; }
.pose[aria-pressed="true"] { background: #24407c; border-color: #7ea6ff; color: white; }

.tally {
  display: grid;
  place-items: center;
  min-width: 20px;
  height: 20px;
  border-radius: 10px;
  color: var(--good);
  font-size: 12px;
  font-weight: 700;
}

.tally.bad { background: var(--bad); color: #24060a; }

@media (width < 720px) {
  .pose-bar { display: grid; grid-template-columns: repeat(3, auto); gap: 4px; }
  .pose { padding-inline: 6px 2px; gap: 4px; font-size: 12px; white-space: nowrap; }
  .caption { text-align: center; }
}
