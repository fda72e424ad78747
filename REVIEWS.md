# Reviews

## 2027-01-08, of aca1752

I drove the released page in Chromium, by mouse, keyboard and touch.

- **Geometry.** I mirrored items in 220 random designs, half of them at round numbers, and compared the conflicts and mounting CSVs with a solver of my own, at every whole degree. They agreed on about 8,000 rows of conflicts, but for overlaps of a few hundredths of a millimeter and depths 0.006° apart. All 412 images had the right foot and axis, and left the other items alone.
- **Editing.** I tried double presses, half-typed entries before a drag or a mirror, mirrored angles that aren't listed, two tabs, full and damaged storage, files that were cut short or edited by hand, and odd names.
- **Size.** With 40 items in a heap, or all with the widest cone, a move took 0.9 to 1.5 seconds. Every row of a table of 98 conflicts could be reached, at a phone's width too.

I found no wrong conflict, coordinate or mirror image. The three bugs are all about Undo and replacing a design.

### Bugs

1. **Undo forgets all but the last 1,000 changes without warning, and a replaced design goes with them.**
   - Input: In the sample, rename Star camera A to "My camera". Choose "Start with the sample", and "Replace". Click Main engine, and hold Shift+Right until Right is 350, and then Shift+Left until it's −300. That's 1,000 moves of 1 mm, and took 32 seconds. Undo as far as it goes.
   - Right answer: The design with "My camera" comes back. README.md says that changes can be undone until the page is reloaded or another tab edits the design. The question said "Undo can bring yours back, but not after a reload."
   - What it did: Undo was disabled after the 1,000 moves, at the plain sample. The replaced design was lost.
2. **Replacing a design that can't be read promises an Undo that doesn't exist.**
   - Input: Cut the last three characters off "satellite" in the browser's local storage, and reload. Choose "Start with an empty body", and "Replace".
   - Right answer: No such promise. The question has just said "Your design couldn't be read, so Undo can't bring it back."
   - What it did: It said "Opened an empty body. Undo brings back the design that you had." Undo brought the sample, and the offer to download the unreadable design was gone.
3. **The sample counts as changed after a tick is taken off and put back.** Nothing is lost by this.
   - Input: In the sample, untick Star camera A's "Deployed 0°", and tick it again. Choose "Start with the sample".
   - Right answer: "That's the design that's already open", as it says after the same with "Deployed 135°". README.md says that it doesn't ask if the design is the same as the sample, "however it got that way".
   - What it did: It asked "Replace your design?"

### For the owner to decide

1. **Should removing an angle and adding it back leave an item off there?** In the sample, leave Trim thruster ticked only at Folded and 90°. Remove 90° in "Body and wings", and add it again. The thruster is now off at every deployed angle, and its conflict with +Y wing is gone. Nothing warns of it, since the Folded tick keeps "never checked" away.
2. **Should an image's name keep the end of the original's?** The image of "Cold gas nozzle 12" is "Cold gas nozzle 1 mirror", even when there's a "Cold gas nozzle 1". That one's image is then "Cold gas nozzle mirror 2". Someone who reads the mounting table would pair them wrongly.
3. **Should a file with a field that the page doesn't know be refused?** On the empty body, a new thruster on +X at Right 400, Up 250, with tilt 90, azimuth 90 and half-angle 5, hits a wing as it turns. In its file, change `"way"` to `"Way"` by hand. That opens with no warning, with the thruster at its ticked angles, and the page says "No conflicts".
4. **Is a whole degree fine enough for the widest wings?** Make the body 4000 along Z and the panels 4000 wide. Put a box of 10 by 10, and 400 high, on +Y at Right 17, Up 1900. The wing goes through it at 89.5°, and the page says "No conflicts". You decided that fractions aren't checked, and it took sizes near the limits to show this.
5. **Should Delete on a keep-out's button remove just the keep-out?** With the focus on "Remove keep-out 140° to 150°", it removes the whole item. Undo brings it back.

## 2027-01-08, second review, of d9d9155

The code is as it was for the review above, so its bugs and questions stand. I drove the released page in Chromium, and looked where that review didn't. Touch was Chromium's emulation at 390 by 800, and not a real phone.

- **Green hints.** In 94 random designs, I put the item at 2,256 of the spots and aims that the hints try. Each was green just when the table then had no conflict for it.
- **Stale answers.** Through about 1,400 random edits, sorts and Undos, I compared the page 400 times with a fresh load of its design. They differed only in which rows of a long table were drawn. Scrolling a table of 298 conflicts reached as many wing positions and runs as its CSV has rows, at a phone's width too.
- **Hands.** I tried unsteady taps, pinches, quick clicks on a slowed processor, the wheel over a field, a zoomed sheet, and Ctrl+Z from each kind of control.
- **Data.** I tried sorting the coordinates, names like `=1+1` and `007` in the three CSVs, files in other encodings or with a field twice, going away and back with storage full, and a CubeSat's body.

I found no wrong conflict, coordinate or hint. Both bugs change the design in a way that the user didn't ask for, and the Undo button takes either back until a reload.

### Bugs

1. **On a phone, a tap that slips by 2 pixels moves the item by 20 mm, and that's saved.**
   - Input: Open the sample on a screen 390 pixels wide. Touch Star camera B, let the finger slip 2 pixels to the right, and lift it after a tenth of a second. Do the same on Launch beacon, slipping 3 pixels down.
   - Right answer: Each is selected and stays where it is. Two pixels are about a third of a millimeter of glass, and Chromium itself still reports a tap after a slip of 8. Tapping is how an item is selected, so looking through a design shouldn't change its mounting coordinates.
   - What it did: Star camera B went from Right 220 to 240. Launch beacon went from Up −480 to −510, and "3 conflicts" became "2 conflicts". Nothing was said, the move is too small to notice on the sheet, and both lasted through a reload.
2. **Ctrl+Z in "Body and wings" or in a field takes back an earlier change, and leaves the last one.**
   - Input: In the sample, open "Body and wings". Type 1000 as the Panel width, and press Enter. Click the 90° button to remove that angle, press Ctrl+Z, and click "Done".
   - Right answer: 90° is back, and the panels are still 1000 wide. The help gives Ctrl+Z as Undo. At the least, nothing should change.
   - What it did: 90° stayed removed, with Trim thruster's conflict, and the panels went back to 900, which was saved as a new change.
   - The inspector does the same. Enter −100 as Star camera A's Right, tick Folded, click in Height, press Ctrl+Z, and click outside the fields. Folded stays ticked, and Right is saved as −220.
   - Straight after an entry, it changes only what the field shows. Enter 10 as Star camera A's Half-angle, and press Ctrl+Z. The field says 35 while every deployed angle says "Clear", though at 35 they're all blocked. That lasts until the field is left, and a reload before then gives 10.

### For the owner to decide

1. **Should a pinch zoom the sheet even if it starts on an item?** On a phone, a pinch on bare sheet zooms. With the first finger on Radiator, it didn't zoom, but moved Radiator from Right 0, Up 100 to Right 150, Up 350, and saved that.
2. **Should the page say when it moves items to fit?** In the sample, enter 120 for "Along Z" by mistake, and then 1200. The body is as it was, but five items have moved by up to 510 mm, and nothing says so. You decided that shrinking doesn't ask, but a notice wouldn't be a question. Likewise, arrowing through "Face" from +Y to +Z and back leaves Trim thruster at Up 450, and not 520.
3. **Should an open page keep its design when the browser's storage is cleared?** Rename an item, and clear the site's data with the page still open. It turns into the sample at once, with no message and with Undo disabled, so there's no chance to save to a file. The same happens if another page at that address clears the storage.
