/* On a card, a cell is as wide as its longest word, which the limit keeps within the screen. */
.name {
  display: block;
  position: relative;
  width: 100%;
  max-width: calc(100vw - 40px);
  padding-inline-start: 16px;
  font-weight: 600;
  text-align: start;
  white-space: normal;
}

.name::before {
  content: "";
  position: absolute;
  inset: calc(0.5lh - 4.5px) auto auto 0;
  width: 9px;
  height: 9px;
  border-radius: 50%;
  background: var(--kind);
}

button.name > span { margin-inline-end: 3px; }
small { color: var(--muted-foreground); font-weight: 400; white-space: nowrap; }
