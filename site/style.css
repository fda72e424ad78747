@import "stet/look";

@palette { color: #5b8def; gray: cool }

:root {
  --font-size: 14px;
  --spacing: 3.5px;
  --background: light-dark(white, #070b16);
  --panel: #0d1526;
  --line: #22304d;
  --good: #56dba0;
  --bad: #ff6b78;
}

/* The page is always dark. */
.app {
  --background: #070b16;
  --card: var(--panel);
  --popover: #131d33;
  --secondary: #1a2642;
  --muted: #1a2642;
  --accent: #22304d;
  --border: var(--line);
  --muted-foreground: #9dabc7;
}

.kind-antenna { --kind: #5cc8ff; }
.kind-star_camera { --kind: #b99bff; }
.kind-radiator { --kind: #d5e4ee; }
.kind-thruster { --kind: #ffab4d; }
.kind-instrument { --kind: #5fe0b7; }
.kind-box { --kind: #97a3b8; }
.hull { --kind: #d9ad52; }
.wing { --kind: #3a6be0; }

.app { max-width: 1720px; margin-inline: auto; padding: 0 16px 16px; }

main {
  display: grid;
  gap: 10px;
  grid-template:
    "poses   poses   inspector" auto
    "sheet   model   inspector" auto
    "results results inspector" 1fr
    / minmax(0, 11fr) minmax(0, 10fr) 290px;
}

.unreadable { margin-block: 0 10px; }

.panel { background: var(--panel); border: 1px solid var(--line); border-radius: 10px; overflow: hidden; }
.panel.sheet { grid-area: sheet; position: relative; }
.panel.inspector { grid-area: inspector; }
.results { grid-area: results; padding-inline: 4px; }
.results .wrap { overflow-wrap: anywhere; }

/* On a card these share a line, and `anywhere` would let them be squeezed narrower than a word. */
.results td:not(:first-child) { overflow-wrap: break-word; }

.panel.model {
  grid-area: model;
  position: relative;
  min-height: 340px;
  background: radial-gradient(circle at 50% 45%, #14203c, #05080f 85%);
}

.caption {
  color: var(--muted-foreground);
  font-size: 11px;
  font-weight: 700;
  letter-spacing: 0.08em;
  text-transform: uppercase;
}

.fields { display: grid; grid-template-columns: repeat(3, minmax(0, 1fr)); gap: 8px 6px; }
.fields button { align-self: end; }
.fields label { gap: 2px; color: var(--muted-foreground); font-size: 12px; font-weight: 400; }
.fields .input { gap: 2px; padding-inline: 8px 6px; font-size: 11px; }
.fields :is(input, select) { min-width: 0; color: var(--foreground); }
.fields .input > * { margin: 0; padding-inline: 0; }
.fields input { appearance: textfield; font-size: 14px; }
.fields input::-webkit-inner-spin-button { display: none; }

.hint { fill: var(--good); fill-opacity: 0.2; }

/* The corner is where the keep-outs' fields are, and a toast about one mustn't cover it. The same
   goes for an item's place and size while a notice says that it has moved, which app.stet marks.
   Nor may a toast cover a dialog, so it stays in the corner while one is open. */
@media (width >= 720px) {
  :root:has(.keep-outs, .telling-of-moves):not(:has(:modal)) .toasts {
    --toasts-inset: auto 320px 1rem auto;
  }
}

@media (width < 1120px) {
  main {
    grid-template:
      "poses   poses" auto
      "sheet   inspector" auto
      "model   inspector" 1fr
      "results results" auto
      / minmax(0, 1fr) 290px;
  }
}

@media (width < 720px) {
  .app { padding-inline: 8px; }
  main { grid-template: "poses" "sheet" "model" "inspector" "results" / minmax(0, 1fr); }
}
