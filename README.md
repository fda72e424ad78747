# Satellite Faces and Clear Views

This is a web page for laying out a small satellite's equipment so that every instrument can see, and no thruster fires at anything. You drag items over the six unfolded faces of the body and aim them. The page tests each cone of view or exhaust in three dimensions, with the solar wings folded and deployed, and tells you who obstructs whom and where each item is mounted.

It has no server, and keeps your design in the browser. It's written in Stet, whose pages are experimental, and has been tried only in Chromium.

## Start it

With Stet and Node 22.15 or later, run this in the project's folder, and open http://127.0.0.1:8080.

    stet run --watch

`stet prove` proves the claims, and `stet test` runs the tests, some of which need Chromium. `stet release` writes the site to site/dist.

## Clear your first design

The page opens on a sample that has 3 conflicts, which are listed under "Who obstructs whom". If you see another design, choose "Start with the sample" from "File". Click an item on the unfolded body, or its name in that table, to select it and see its fields.

1. Select Star camera A, which is looking at the dish. Type `30` as its Tilt, and press Enter. There are now 2 conflicts.
2. Select Trim thruster, whose exhaust hits a wing at some angles. Choose "Through the whole turn", and press "Keep out of the wings". It gets a keep-out of 46° to 134°, where it has to be off, and there's 1 conflict.
3. Select Launch beacon, whose view is blocked by a folded wing. Type `-540` as its Up, and press Enter. The page says "No conflicts".
4. Download the results with the three buttons above the tables.

"Conflicts CSV" now has only its header. "Keep-outs CSV" has this:

    item,from_deg,to_deg
    Trim thruster,46,134

"Mounting CSV" has a row for each item, and begins like this:

    name,face,x_mm,y_mm,z_mm,axis_x,axis_y,axis_z,half_angle_deg
    "Star camera A","'+X","500.0","-220.0","300.0","0.8660","0.0000","0.5000","35"

For a satellite of your own, choose "Start with an empty body" from "File", set its sizes in "Body and wings", and add items with the buttons above the unfolded body.

## Rules that must always hold

1. An obstruction is found whichever faces the two items are on.
2. A cone is checked in exactly the wing positions and at exactly the degrees at which its item operates, and its runs name just those at which the obstacle is in it.
3. Each conflict names both parts, and the wing position that causes it.
4. The page never says "No conflicts" when a wing would collide with an item at some whole degree, and a run names just the degrees at which it would.
5. A design that you've changed is replaced from the File menu only when you agree.
6. Once "Keep out of the wings" succeeds, no deployed wing is in that cone wherever it still operates, and only those degrees and their guard were added.
7. A design that was saved before there were keep-outs gives the same answers as it did.
8. A mirror image's foot and axis are the original's, with the sign of that one coordinate changed.
9. Adding a mirror image leaves the original and every other item as they were.
10. Tapping an item or pinching the sheet never changes the design.
11. Undo, by button or by key, takes back the latest change, and the page never promises an Undo that it can't give.
12. No change of size or face shifts an item without saying so.

## The other rules

### The satellite

- Coordinates are millimeters from the center of the body. An item's mounting point is its foot, and its Right and Up are measured from the center of its face.
- An item is an antenna, a star camera, a radiator, a thruster, an instrument or a box. It's a head on a post. The head turns with the aim, and the post grows if the head would dig into the face. A round head is tested as a 16-sided solid that encloses it.
- Every item but a box has a cone, which starts from the whole of the head's front, a disc or a rectangle. Its half-angle is 1° to 85°. A view has no end, and exhaust stops at its reach.
- The wings are on the Y faces. Folded, they stand 80 mm off them, and deployed, they turn together about Y. A *wing position* is Folded or one deployed angle, and "Body and wings" lists those angles.

### Conflicts

- An *obstruction* is an item, a wing or the body in a cone. Every such part is reported, even one that's behind another. An item doesn't obstruct itself, and one that's off still obstructs others. Only solids obstruct, so cones may cross, and looking through exhaust is no conflict.
- A *collision* is an item that overlaps another part, whether or not it operates. Each item is also checked against each deployed wing and its boom at every whole degree from 0 to 179, listed or not.
- Touching is neither of those. Parts that overlap by less than 0.01 mm only touch.
- A *conflict* is one such problem between two parts, and is one row of the table. It lists its wing positions, and then its runs in rising order.
- A *run* is an unbroken stretch of whole degrees, such as "Turning 65° to 70°" or "Turning 67°". It doesn't wrap from 179° to 0°, and adds to no wing position's count. A collision with a wing has runs. So does a cone that operates through the whole turn, for any obstacle, and each gives its greatest depth, as in "Turning 51° to 129° by 6.1°".

### When an item operates

- An item with a cone operates either "At the ticked angles" or "Through the whole turn", which is at every whole degree from 0 to 179 outside its keep-outs. Folded has its own tick either way.
- Switching ways sets the ticks or the keep-outs aside, and switching back restores them.
- A new item operates through the whole turn, with every angle ticked in reserve. The sample's items, and those saved before there were keep-outs, operate at their ticked angles.
- A new angle starts ticked for each item that's ticked at some deployed angle, and removing an angle takes away the ticks at it. That goes for ticks that are set aside too.
- A file or a mirror can tick an angle that isn't listed. It isn't added to the list, since that would tick it for the other items too. It's shown and checked after the listed ones, for as long as an item that operates at its ticked angles is ticked there.

### Keep-outs

- A keep-out is the whole degrees from From to To, both included. It passes through 179° and 0° if From is greater than To.
- Any that overlap or adjoin become one, but they're split between 179° and 0°. They can't cover all 180 degrees.
- They stay put when anything is moved or aimed, and never hide a collision.
- "Keep out of the wings" adds each degree at which a deployed wing would be in the cone, and a Guard of 0 to 30 degrees on either side. The Guard isn't part of the design, and stays as it was typed from one item to the next, until a reload.
- If a keep-out or that button would add nothing, the page says so, and there's no step to undo.

### Placing, aiming and naming

- You can drag an item to any face. The arrow keys move it by 10 mm, or with Shift by 1 mm, and Enter goes to its fields. To aim it, drag on the dial, or type a tilt and an azimuth.
- Green patches on the sheet and the dial show where the selected item would be clear. They keep out of the turning wings' way and allow for every degree at which an item operates, and so does the place that a new item is given.
- A tap is a finger or a pen that stays within 8 screen pixels of where it came down, and it only selects. A second finger anywhere on the page makes a pinch, which takes back a drag on the sheet or the dial. A pinch zooms only if both fingers are on bare sheet.
- A number that's out of range is refused with its range.
- Adding an item, changing it or resizing the body moves it to fit, without asking. It goes to the nearest spot where its footprint is on its face, or is centered along a side that's too short. The footprint ignores the tilt, so a tilted head can overhang.
- If an edit changes any item's Right or Up, a notice names the first three in the order added, counts the rest, and says that Undo puts them back. That includes renaming an item that a file left overhanging. Drags, arrow keys, a typed Right or Up, Undo and Redo give no such notice.
- You can't type a name that differs from another part's only in its spaces, in invisible characters, in how an accent is encoded or by a hyphen for a minus sign. A file that has two such names opens with a warning.

### Mirror images

- "Mirror X", "Mirror Y" and "Mirror Z" add the selected item's image, as one step to undo. It has the original's kind, sizes, tilt, half-angle, reach and way of operating. It comes last, is selected, and doesn't follow the original afterward.
- "Mirror X" and "Mirror Z" turn a wing angle of a into 180 − a, and 0 stays 0. That goes for ticks and keep-outs alike, in force or set aside. "Mirror Y" changes no angle, and Folded is always as it was.
- An image is added even if it makes a conflict, and is refused if its foot would be the original's own or the design is full. It isn't moved to fit, so the image of an item that a file left overhanging overhangs too, until it's edited.
- The image of "Jet" is named "Jet mirror", or "Jet mirror 2" if that would read like another part's name. If the whole wouldn't fit in 24 characters, the original's own ending of "mirror", with any number, goes first, so the image of "Trim thruster mirror" is "Trim thruster mirror 2". If it still wouldn't fit, the name keeps its end, from its last space on but eight characters at most, and as much of its start as fits, as in "Cold gas nozz… 12 mirror". So the images of names that differ only in the middle are told apart just by a number.

### The drawings, the tables and the CSV files

- You can choose a wing position and turn the model. Red patches show where a cone falls on something, and a cone is drawn only if its item operates there.
- Pressing a wing position in a conflict's row shows it. Pressing a collision's run shows its first degree. Pressing a cone's run shows its deepest degree, which is the lowest of any that agree to three decimals. That angle stays in view until you choose another or replace the design, so that you can move the item clear.
- A strip shows the degrees at which the selected item is clear, blocked and kept out. If it operates at its ticked angles, every other degree is "Off".
- A cone is "Off" where its item doesn't operate, and elsewhere "Blocked" or "Clear". In the "Turning" column, it's "Off" if its item operates at its ticked angles, and otherwise "Blocked" if it's blocked at any degree.
- The four tables say who obstructs whom, what was checked, which keep-outs are in force, and where each item is mounted. The keep-outs are in the order that their items were added.
- The conflicts CSV has a row for each wing position and each run. The CSV files are for spreadsheets, so +X is `'+X`, lest it run as a formula, and −X has a minus sign that isn't ASCII.

### Undo

- Every change can be undone, however many there are, until the page is reloaded or another tab edits the design.
- Ctrl+Z and Ctrl+Shift+Z do what Undo and Redo do, in fields and in "Body and wings" too, but nothing while the help or a question is open.
- In a field with typing that isn't yet entered, Ctrl+Z takes back only that, and Ctrl+Shift+Z drops it if there's something to redo. From, To, Guard and "New angle" are entered when their form is sent.
- A notice that promises an Undo stays for 10 seconds, through any later changes, which Undo takes back first. It goes sooner once Undo has done what it says, another tab edits the design, or another such notice takes its place.

### Saving and replacing a design

- Each change is saved in the browser at once, and "File" saves or opens a design as a file. If a tab has missed another's save, its next change is turned down, and it shows the newer design.
- Opening a file, or starting with the sample or an empty body, asks first, with "Save to a file and replace", "Replace" and "Cancel". Escape cancels. The file that's saved is the design that's being replaced, and Undo still brings that back. If another tab edits the design while the question is open, the answer is about the design as it then is.
- It doesn't ask if the new design is the same as the present one, or if the file is refused. Nor does it if the present one is the same as the sample or the empty body, however it got that way.
- If what's saved can't be read, the page says so, shows the sample, and offers the unreadable design as a download. It does ask before replacing that, saves the unreadable design if you choose a file, and promises no Undo.

## Limits

- A design has up to 40 items, and from 1 to 12 listed angles.
- Only whole degrees are checked, and the unfolding isn't checked at all. A very wide wing can pass through a small item between two degrees while the page says "No conflicts".
- A green patch is tried only at its middle, so go by the table near its edges.
- An angle that's removed and added back doesn't get its ticks back. So an item that was ticked at no other deployed angle is then off at all of them, with no warning if it's ticked Folded.
- Unknown fields in a file are ignored without a word. So if one is misspelled, an item's aim, ticks or way of operating can take its default.
- Delete removes the selected item from anywhere but a field or a dialog, even from one of its keep-outs' buttons. Undo brings it back.
- A browser that's killed can lose the last minute of saves. Clearing its storage turns an open design into the sample at once, with no message and no Undo. Keep a copy with "Save to a file".

The largest design is slow to edit. These times are from `stet profile`. Each move that can be undone also keeps about 4 KB.

| With 40 items and 12 angles | It takes about |
|-|-|
| An arrow key's move | 140 ms, or 200 with all 40 in the wings' way |
| A frame of a drag | 180 ms, or 350 if each item has 90 keep-outs, or has the widest cone and the wings have six panels |
| A new size for the body or the wings | 0.4 to 0.8 seconds |
| Mirroring the 40th item, where the images bring in 12 more angles | 0.6 seconds, and then 180 ms for a move |

## What's proved, and what's only tested

### Proved, for every design

The proofs take the geometry's word for whether a part is in a cone or collides with another, and for how deep it is. They don't cover what the page draws, and don't rule out a crash or a hang.

- Rules 1 to 4 are proved of the report that the page shows. Each obstruction, collision and run is reported once, with its own parts, its problem and its wing position or degrees, and nothing else is. That goes for the rows of the conflicts CSV too, and no two parts, wing positions or runs have exactly the same name.
- Each run is as long as it can be, and the depth that's worked out for a cone's run is its greatest. What's remembered of a cone between edits can't change an answer.
- The report is empty just when there's no conflict, and a wing position's count is the number of conflicts in it. Each "Off", "Blocked" and "Clear" is true, in the strip and the "Turning" column too.
- Rule 6 is proved. Keep-outs stay in order and apart, and leave a degree. Adding or removing one changes just its own degrees, and the keep-outs table covers just those that are in force.
- Rule 9 is proved, and so is rule 8 for the foot and for the direction in which the image leans. The image comes last, has the original's kind, sizes, tilt, half-angle, reach and way, with just the mirrored ticks and keep-outs, and is checked at each deployed angle at which it operates.
- An item's foot is always on its face, and moving to fit takes it to the nearest spot that will do. An edit has a notice of moves just when some item's Right or Up has changed.
- Adding, changing or removing an item changes nothing else, and nor does resizing the wings. Resizing the body changes only the items' spots. Adding or removing an angle changes only the ticks at it, and a new angle is ticked for just the items that were ticked at a deployed one.
- These edits, mirroring and keeping out are refused just when a name, an id or an angle is taken, a limit is reached, the last angle would go, an image would have its original's foot, or a keep-out would add nothing or leave nothing. Nothing then changes, and an image is never refused for its name.
- Each item has one row of mounting coordinates, with its name, its face and exactly the X, Y and Z of its foot.

### Checked as the page runs

A saved design or a file is refused unless its numbers are in range, its names and ids are distinct, its angles are in rising order, each foot is on its face, and each item's keep-outs are in order, apart and leave a degree. The turned wings are kept between edits, and each use checks that they were built for the design's sizes.

### Only tested

- Rules 1, 2, 4 and 6 also rest on where each part and cone is built. Random satellites are compared with ones built by other formulas, at every whole degree, and an obstruction is worked out by hand for all 30 pairs of different faces.
- Whether two shapes meet, and at what angle, is worked out in floating point. It's compared with a slow search for a point in both, on shapes at any angle, and at round numbers that make them level or touching.
- A mirror image's axis is worked out in floating point too, so rule 8 rests on trying every face at every azimuth. The corners of random items and of the wings are also compared with their images'.
- Rule 7 is tested on the sample as it was saved before there were keep-outs.
- Tests alone cover the green patches, a new item's place, an item's footprint, that removing an angle takes away its ticks, and whether two names read alike. The same goes for the wording of runs, images' names and notices, the order of runs and keep-outs in the tables, which degree and depth are shown, the mounting table's axes and half-angles, and writing rows out as CSV.
- All that the page shows and does is only tested, including which design and edits it passes to the proved code, and which edits give the notice of moves. That takes in rules 5, 10 and 11, most of rule 12, and the example above. The tests read back the tables and the drawings, and try each field's range, interrupted drags, bad files, the keyboard alone, two tabs at once and 1,002 Undos. Touch is tried in Chromium's emulation, and not on a real phone.

## The code

It's all in site/src, and the tests of x.stet are beside it in x.tests. The first three folders have no vars or views.

| Where | What's there |
|-|-|
| geometry/ | Solids and cones. |
| model/ | The satellite and its rules. Start with design.stet, and then faults.stet and conflicts.stet. The limits on numbers are in ranges.stet. |
| drawing/ | The flat shapes of the sheet, the dial and the model. |
| state/ | What the page remembers, a file for each thing. The edits are in editor.stet. |
| views/, app.stet | The page. A field that's typed in has to come from views/field.stet. |
| commands.stet | The keyboard shortcuts, and the dialog in which Undo works. |
| helpers/ | The items, designs and steps that the tests share. |

geometry/plain.tests, model/plain_satellite.tests and helpers/plain_notice.tests work out the answers a second way for the tests to compare with, so keep them apart from the real code.

The page uses Stet's look, data_table, zoomable, gestures, undo, icons, tabs, dialog, menus, toasts, tooltips and shortcuts. It leaves these parts:

- It has no use for extra/panes, since the sheet keeps its proportions, and the panels stack on a phone.
- The model has extra/zoomable's buttons but not its frame, since a drag there turns it.
- The question about replacing a design has three answers, so it's an AlertDialog and not dialog's `confirm`.
- From and To aren't a range_slider, whose thumbs can't cross to pass through 179° and 0°. The keep-outs aren't combobox's chips, since they aren't picked from a list.
- It has no use for uploads, since one small file is opened from a menu, with nothing to send and no progress to show.
