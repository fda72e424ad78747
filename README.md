# Satellite Faces and Clear Views

A web page for laying out a small satellite's equipment so that every instrument can see, and no thruster fires at anything. It has no server, and keeps your design in the browser. It's written in Stet, whose pages are experimental, and has been tried only in Chromium.

    stet run --watch    # serves it at http://127.0.0.1:8080, with Node 22.15 or later
    stet prove          # proves the claims
    stet test           # runs the tests, of which the page's need Chromium
    stet release        # writes the site to site/dist

## Using it

It opens on a sample that has three conflicts to mend.

- **Place.** Add antennas, star cameras, radiators, thrusters, instruments and boxes, and drag them over the six unfolded faces. Green shows where the selected item would be clear.
- **Aim.** Drag on the dial, or type a tilt and an azimuth. Tick the wing positions in which the item operates.
- **Look.** Choose a wing position and turn the model. Red patches show where a cone falls on something.
- **Read.** The tables say who obstructs whom, what was checked, and where each item is mounted. The conflicts and the coordinates download as CSV.

"Body and wings" sets the sizes and the deployed angles, and "File" saves or opens a design. Changes can be undone until the page is reloaded or another tab edits the design.

## Its rules

1. An obstruction is found whichever faces the two items are on.
2. A cone is checked in exactly the wing positions in which its item operates.
3. Each conflict names both parts, and the wing position that causes it.

**Proved,** for every design, provided that the geometry returns an answer:

- The search for conflicts (site/src/model/conflicts.stet) reports an item, a part and a wing position just when the item operates there and the geometry puts that part in its cone. It leaves out no other item, on any face, and neither wing nor the body. The geometry itself is only tested.
- No two items have the same name, and each item's mounting point is on its face. A saved design or a file is checked for both as it's read.
- Adding or removing a wing angle doesn't change whether an item operates in any other position.
- A cone's status is "off" just where its item doesn't operate, so one that wasn't checked is never given as clear.

**Only tested:**

- The geometry, which is in floating point: building each part and cone, and finding whether they meet. It's compared with cases worked out by hand, and with thousands of points on random boxes.
- Collisions, the green hints, gathering conflicts into rows, the coordinates and the CSV files.
- All that the page shows and does. Tests read back the tables and parts of the drawings, and try interrupted drags, bad entries, bad files and two tabs at once.

## What was decided where the brief is silent

- **Coordinates** are millimeters from the center of the body. A mounting point is the foot of the item.
- **An item** is a head on a post. The head turns with the aim, and the post grows if the head would dig into the face. A round head is tested as a 16-sided solid that encloses it. An item doesn't obstruct itself, and one that's off still obstructs others. A box has no cone.
- **A cone** starts as the widest disc that fits on the head's front, so a radiator's corners are outside it. Its half-angle is 1° to 85°. A view has no end, and exhaust stops at its reach. Every part in a cone is reported, even one that's behind another. Touching doesn't count, and cones may cross each other.
- **The wings** are on the Y faces. Folded, they stand 80 mm off them. Deployed, they turn together about Y. Only the listed angles are checked, and not those between them or the motion of unfolding. A new angle starts ticked for each item that operates at some deployed angle.
- **Collisions** of an item with another or with a wing are conflicts too, whether or not it operates.
- **Green hints** are tried at the middle of each patch, so go by the table near their edges.
- **Limits.** A design has up to 40 items and 12 deployed angles. At that size a move took about 80 ms to check and draw, against about 25 ms for the sample.

## The code

In site/src, geometry/ has solids and cones, model/ has the satellite and its rules, and drawing/ turns those into flat shapes. None of them has vars or views. editor.stet and hints.stet hold the state, and views/ has the page.

The page uses Stet's look, data_table, zoomable, gestures, undo, icons, tabs, dialog, menus, toasts, tooltips and shortcuts. It leaves these:

- extra/panes, since the sheet keeps its proportions, and the panels stack on a phone.
- extra/zoomable's frame for the model, since a drag there turns it. Its buttons are used.
- uploads, since one small file is opened from a menu, with nothing to send and no progress to show.
