# Satellite Faces and Clear Views

A web page for laying out a small satellite's equipment so that every instrument can see, and no thruster fires at anything. It has no server, and keeps your design in the browser. It's written in Stet, whose pages are experimental, and has been tried only in Chromium.

    stet run --watch    # serves it at http://127.0.0.1:8080, with Node 22.15 or later
    stet prove          # proves the claims
    stet test           # runs the tests, of which the page's need Chromium
    stet release        # writes the site to site/dist

## What the owner decided

1. **A turning wing.** Each item is checked for collisions with each deployed wing at every whole degree from 0 to 179, listed or not. Touching doesn't count. Cones are checked only where their items operate. Fractions of a degree and the unfolding aren't checked.
2. **Only solids obstruct,** so looking through exhaust is no conflict.
3. **Replacing a design.** Opening a file, or starting with the sample or an empty body, asks first, with "Save to a file and replace", "Replace" and "Cancel". Escape cancels. The file saved is the design that's being replaced, and Undo still brings that back. It doesn't ask if the present design is the untouched sample or the untouched empty body, if the new one is the same, or if the file is refused. Shrinking the body doesn't ask.
4. **Saving.** Each change is saved in the browser at once, but a browser that's killed can lose the last minute of saves.
5. **The CSV files are for spreadsheets.** So +X is `'+X`, lest it run as a formula, and −X has a minus sign that isn't ASCII.
6. **Two ways to operate.** An item with a cone operates "At the ticked angles", or "Through the whole turn", which is at every whole degree from 0 to 179 outside its keep-outs. Folded keeps its own tick. Switching ways sets the ticks or the keep-outs aside, and switching back restores them. New items start in the second way, and the sample and older designs open in the first.
7. **Keep-outs** are whole degrees with both ends included, and pass through 179° and 0° if From is greater than To. Any that overlap or adjoin become one, but they're split between 179° and 0°. They can't cover all 180 degrees. They stay put when anything is moved or aimed, and never hide a collision.
8. **A mirror image** is a new item in which one body coordinate has changed sign. It has the original's kind, sizes, tilt, half-angle, reach and way. "Mirror X" and "Mirror Z" turn a wing angle of a into 180 − a, and 0 stays 0, in ticks and keep-outs alike, in force or set aside. "Mirror Y" changes no angle, and Folded is as it was. The image comes last, is selected, and doesn't follow the original afterward. It's added even if it makes a conflict, and refused if its foot would be the original's own or the design has 40 items.
9. **Items move to fit, without asking.** When a change of the body's size, or of an item's size or face, changes any item's Right or Up, a notice names the first three in the order added, counts the rest, and says that Undo puts them back. Drags, arrow keys and a typed Right or Up get none.

## Using it

It opens on a sample that has three conflicts to mend.

- **Place.** Add antennas, star cameras, radiators, thrusters, instruments and boxes, and drag them over the six unfolded faces. Green shows where the selected item would be clear. From the keyboard, the arrows move an item, and Enter goes to its fields.
- **Aim.** Drag on the dial, or type a tilt and an azimuth. Tick the wing positions in which the item operates, or have it operate through the whole turn.
- **Keep out.** Add a keep-out by From and To. "Keep out of the wings" adds each degree at which a deployed wing would be in the cone, and a guard of 0 to 30 degrees on either side. A strip shows where the selected item is clear, blocked and kept out.
- **Mirror.** "Mirror X", "Mirror Y" and "Mirror Z" add the selected item's mirror image, named as in "Trim thruster mirror", as one step to undo.
- **Look.** Choose a wing position and turn the model. Red patches show where a cone falls on something.
- **Read.** The tables say who obstructs whom, what was checked, which keep-outs are in force, and where each item is mounted. The conflicts, the keep-outs and the coordinates download as CSV.
- **Turn.** Each unbroken run of degrees at which a wing strikes an item reads "Turning 65° to 70°", or "Turning 67°". Runs follow the wing positions in that pair's row, in rising order, and don't wrap from 179° to 0°. Each is a row of the CSV, and none adds to a wing position's count. Press one to see the wings at its first angle. A cone that operates through the whole turn has runs too, for any obstacle, each with its greatest depth: "Turning 51° to 129° by 6.1°". Press one of those to see its deepest degree, which is the lowest of any that agree to three decimals. Green hints and new items keep out of the wings' way, and allow for every degree at which an item operates.

"Body and wings" sets the sizes and the deployed angles, and "File" saves or opens a design. A number that's out of range is refused with its range. Every change can be undone, however many there are, until the page is reloaded or another tab edits the design. If a tab has missed another's save, its next change is turned down, and it shows the newer design. If what's saved can't be read, the page says so and offers it as a download.

## Its rules

1. An obstruction is found whichever faces the two items are on.
2. A cone is checked in exactly the wing positions and at exactly the degrees at which its item operates, and its runs name just those at which the obstacle is in it.
3. Each conflict names both parts, and the wing position that causes it.
4. The page never says "No conflicts" when a wing would strike an item at some whole degree, and a run names just the degrees at which it would.
5. A design that you've changed is replaced from the File menu only when you agree.
6. Once "Keep out of the wings" succeeds, no deployed wing is in that cone wherever it still operates, and only those degrees and their guard were added.
7. A design that was saved before there were keep-outs gives the same answers as it did.
8. A mirror image's foot and axis are the original's, with the sign of that one coordinate changed.
9. Adding a mirror image leaves the original and every other item as they were.
10. Tapping an item or pinching the sheet never changes the design.
11. Undo, by button or by key, takes back the latest change, and the page never promises an Undo that it can't give.
12. No change of size or face shifts an item without saying so.

**Proved,** for every design. The proofs take the geometry's word for whether a part is in a cone or collides with another, and for how deep it is. They don't cover what the page draws, and don't rule out a crash or a hang. A *run* is an unbroken stretch of whole degrees, as in "Turning 65° to 70°".

Conflicts:

- An obstruction is found just when the item operates in that wing position and the part is in its cone. No part is left out, whether it's an item on any face, a wing or the body. Nor is any position or whole degree at which the item operates.
- A cone's runs have just the degrees at which its item operates and the part is in it. An item that operates at its ticked angles has none. What's remembered of a cone from one edit to the next can't change an answer.
- A collision is found just when an item overlaps another, a wing or the body. No pair or wing position is left out. A collision's runs have just the degrees at which the wing overlaps the item.
- Each run is as long as it can be. The depth that's worked out for a cone's run is the greatest at any of its degrees. Passing it on to the tables and the CSV is only tested.
- Each obstruction, collision and run is reported once, with its own two parts, its problem and its wing position or degrees, and nothing else is reported. That goes for the rows of the conflicts CSV too. No two parts have exactly the same name, and nor do two wing positions or runs.
- The report is empty just when there's no conflict, so never when a wing strikes an item at a whole degree. A wing position's count is the number of conflicts in it, leaving out runs.
- A cone is "Off" just where its item doesn't operate. Elsewhere it's "Blocked" if another part is in it, and "Clear" if none is. That goes for each degree of the strip too.
- In the "Turning" column, a cone is "Off" just if its item operates at its ticked angles. Otherwise it's "Blocked" just if it's blocked at some degree.

Keep-outs:

- An item's keep-outs are in rising order, never overlap or adjoin, and leave at least one degree. Adding one adds just the degrees from From to To, removing one frees just its own, and neither changes anything else.
- The keep-outs table covers just the degrees at which an item that operates through the whole turn is off.
- "Keep out of the wings" adds just the degrees at which a deployed wing would be in the cone, and the guard on either side, and changes nothing else. No deployed wing is then in that cone where it operates. It's refused just when it would add nothing or leave nothing.

Mirror images:

- An image's foot is the original's with the sign of that one coordinate changed, and so is the direction in which it leans. The axis that's worked out from that is only tested.
- It has the original's kind, sizes, tilt, half-angle, reach, way of operating and Folded tick, and just the mirrored ticks and keep-outs. Each deployed angle at which it operates is checked, listed or not.
- It comes last, and the other items, the body, the wings and the listed angles stay as they were. It's refused just when its foot would be the original's own or there are 40 items, and so never for its name.

Other edits, and mounting:

- Adding, changing or removing an item leaves the other items, the body, the wings and the angles as they were. Resizing the body changes nothing about an item but its spot, and resizing the wings changes nothing else.
- An item's foot is always on its face. Adding an item, changing it or resizing the body moves it to the nearest spot where its footprint fits, or centers it along a side that's too short. Mirroring doesn't. Working out the footprint is only tested. It ignores the tilt, so a tilted head can overhang.
- An item is ticked at a new wing angle just if it was ticked at some deployed angle. Removing an angle takes away the ticks at it, which is only tested. Neither changes anything else, including the other ticks and the keep-outs.
- These edits, and adding a keep-out, are refused just when a name, an id or an angle is taken, a limit is reached, the last angle would go, or a keep-out would add nothing or leave nothing. Nothing then changes.
- An edit has a notice of moves just when some item's Right or Up has changed. Its wording, and which edits show it, are only tested.
- Each item has one row of mounting coordinates, with its name, its face and exactly the X, Y and Z of its foot.

**Checked as the page runs:** a saved design or a file is refused unless its numbers are in range, its names and ids are distinct, its angles are in rising order, each foot is on its face, and each item's keep-outs are in order, apart and leave a degree. The turned wings are kept between edits, and each use checks that they were built for the design's sizes.

**Only tested:**

- Where each part and cone is built. Random satellites are compared with ones built by other formulas, with their wings and their cones at every whole degree, and an obstruction is worked out by hand for all 30 pairs of different faces. Rules 1, 2, 4 and 6 rest on these tests as well as on the proof.
- That a mirror image's axis, which is worked out in floating point from its tilt and its lean, is the original's with one sign changed. That's tried on every face at every azimuth, so rule 8 rests on it as well as on the proof. The corners of random items and their images are compared too, and those of the wings at every degree and its image.
- Whether two shapes meet, and at what angle, which is worked out in floating point. It's compared with a slow search for a point in both, on boxes, drums and horns, and on cones from discs and rectangles. Those are drawn at any angle, and at round numbers that make them level or touching.
- The green hints, the place of a new item, the wording of an image's name, the order and wording of runs, which degree a pressed run shows, the order of the keep-outs table, whether two names read alike, the axes and half-angles in the mounting table, which depth is shown for each conflict and how it's rounded, and writing rows out as CSV.
- Rule 7, by the sample as the last release saved it. As a one-off, 2,000 random designs that it saved gave the same conflicts CSV in both.
- All that the page shows and does, including which design and edits it passes to the proved code. That includes rule 5, for which each answer is tried with each way of replacing a design. Tests switch ways, try each number field at both ends of its range and beyond, and read back the tables, the strip, the model's axes, its red patches and the wings that each conflict's button shows. They try interrupted drags, bad entries, bad files, touch, the keyboard alone and two tabs at once.
- Rules 10 and 11, and most of 12. Taps slip 8 pixels in eight directions at three widths and three zooms, and two fingers land on items, bare sheet, the model and the dial. That's in Chromium's emulation, and not on a real phone. Ctrl+Z is tried in every field, and 1,002 changes are undone and redone. The notice of moves is compared with the saved design after each size and face.

## What was decided where the brief is silent

- **Coordinates** are millimeters from the center of the body. A mounting point is the foot of the item.
- **An item** is a head on a post. The head turns with the aim, and the post grows if the head would dig into the face. A round head is tested as a 16-sided solid that encloses it. An item doesn't obstruct itself, and one that's off still obstructs others. A box has no cone.
- **A cone** starts from the whole of the head's front, which is a disc or a rectangle. Its half-angle is 1° to 85°. A view has no end, and exhaust stops at its reach. Every part in a cone is reported, even one that's behind another. Touching doesn't count, and cones may cross each other.
- **The wings** are on the Y faces. Folded, they stand 80 mm off them. Deployed, they turn together about Y. The listed angles are checked, along with any other that a file or a mirror has ticked for an item in the first way. Between them, collisions with the wings are checked, booms included, and so are the cones that operate through the whole turn. A new angle starts ticked for each item that's ticked at some deployed angle.
- **Ticks that are set aside** follow the list of angles as the others do. A new item has them all ticked.
- **A mirrored angle that isn't listed,** such as 150° for 30°, is ticked for the image and isn't added to the list, since that would tick it for the other items too. It's shown and checked after the listed ones, for as long as an item in the first way is ticked there, so unticking the last takes it away.
- **An image's name** gets a number if it would read like another part's, as in "Jet mirror 2". If the whole wouldn't fit in 24 characters, the original's own ending of "mirror", with any number, goes first. So the image of "Trim thruster mirror" is "Trim thruster mirror 2". If it still wouldn't, the name keeps its end, from its last space on but eight characters at most, and as much of its start as fits, as in "Cold gas nozz… 12 mirror". So the images of names that differ only in the middle are told apart just by a number.
- **An image's spot** is never moved to fit. If a file has the original overhanging its face, the image overhangs too, until it's edited.
- **The guard** isn't part of the design. It stays as it was typed from one item to the next, until a reload. A keep-out that's typed and adds nothing is answered as "Keep out of the wings" is, and isn't a step to undo.
- **The strip** is shown in the first way too, where every degree that isn't ticked is "Off". The "Keep-outs" tab has the items in the order that they were added.
- **Collisions** of an item with another or with a wing are conflicts too, whether or not it operates. Parts that overlap by less than 0.01 mm only touch.
- **A run's angle** stays in view until another position is chosen or the design is replaced, so that the item can be moved clear of it. No cone is drawn there unless its item operates at that angle.
- **"Untouched"** means the same as the sample or the empty body, however it got that way. While the sample stands in for a saved design that can't be read, the page does ask, and the file that it saves is the unreadable one. If another tab edits the design while the question is open, the answer is about the design as it then is.
- **Names** that differ only in their spaces, in invisible characters, in how an accent is encoded or by a hyphen for a minus sign can't be typed. A file that has two such opens with a warning.
- **Ctrl+Z and Ctrl+Shift+Z** do what Undo and Redo do, in fields and in "Body and wings" too, and nothing while the help or a question is open. In a field with typing that isn't yet entered, Ctrl+Z takes back only that, and Ctrl+Shift+Z drops it if there's something to redo. From, To, Guard and "New angle" are entered when their form is sent.
- **A notice that promises an Undo** stays for 10 seconds, through any later changes, which Undo takes back first. It goes sooner once Undo has done what it says, another tab edits the design, or another such notice takes its place. Replacing a design that can't be read promises none.
- **Moving to fit** is told of after any other edit that does it too, such as renaming an item that a file left overhanging. Undo and Redo tell of nothing.
- **A tap** is a finger or a pen that stays within 8 screen pixels of where it came down, and only selects. A second finger anywhere on the page makes a pinch, which takes back a drag on the sheet or the dial. A pinch zooms only if both fingers are on bare sheet.
- **Green hints** are tried at the middle of each patch, so go by the table near their edges.
- **Limits.** A design has up to 40 items and 12 deployed angles. At that size, by `stet profile`, an arrow key's move takes about 140 ms to check and draw, and about 200 with all 40 in the wings' way. A drag takes about 180 ms a frame, with all 40 operating through the whole turn or none, since only the moved item's cone is tried against the turning wings again. That rises to about 350 if each has 90 keep-outs, or if each has the widest cone and the wings have six panels. Changing the size of the body or the wings tries all 40 again, which takes 0.4 to 0.8 seconds. Mirroring the 40th item takes about 0.6 seconds where the images bring in 12 more angles, and a move then takes about 180 ms. Each move that can be undone keeps about 4 KB.

## Limits that the owner has accepted

- **An angle that's removed and added back** doesn't get its ticks back. It starts ticked only for items that are ticked at another deployed angle, so one that was ticked just there is then off at every deployed angle, with no warning if it's ticked Folded.
- **Unknown fields in a file** are ignored without a word. So if one is misspelled, an item's aim, ticks or way of operating can take its default.
- **Only whole degrees are checked.** A very wide wing can pass through a small item between two of them, while the page says "No conflicts".
- **Delete** removes the selected item from anywhere but a field or a dialog, even from one of its keep-outs' buttons. Undo brings it back.
- **Clearing the browser's storage** turns an open design into the sample at once, with no message and no Undo. Keep a copy with "Save to a file".

## The code

In site/src, geometry/ has solids and cones, model/ has the satellite and its rules, and drawing/ turns those into flat shapes. None of them has vars or views. editor.stet and hints.stet hold the state, and views/ has the page.

In model/, a *conflict* is a part in a cone in one wing position, and a *blockage* is that through a run of degrees. A *clash* is a collision in one wing position, a *strike* is one through a run of degrees, and a *fault* is any of those. A fault's *phase* is its wing position or its run, and a *finding* gathers the faults that differ only in that. A *sweep* has the wings at every degree, and a *scan* has how far they come into one cone. geometry/plain.tests and model/plain_satellite.tests are the slow versions that the tests compare with, so keep them apart from the real code.

The shortcuts' Listener leaves Ctrl+Z to the browser in fields and dialogs, so commands.stet hears Undo and Redo for itself. For that, a field needs a `data-entered`, and a dialog that allows them a `data-allows-undo`.

The page uses Stet's look, data_table, zoomable, gestures, undo, icons, tabs, dialog, menus, toasts, tooltips and shortcuts. It leaves these:

- extra/panes, since the sheet keeps its proportions, and the panels stack on a phone.
- extra/zoomable's frame for the model, since a drag there turns it. Its buttons are used.
- dialog's `confirm`, since the question about replacing a design has three answers. It's an AlertDialog.
- range_slider for From and To, since its thumbs can't cross to pass through 179° and 0°, and combobox's chips for the keep-outs, since those aren't picked from a list.
- uploads, since one small file is opened from a menu, with nothing to send and no progress to show.
