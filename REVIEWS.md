# Reviews

## 2027-01-08, of aca1752

I drove the released page in Chromium, by mouse, keyboard and touch.

- **Geometry.** I mirrored items in 220 random designs, half of them at round numbers, and compared the conflicts and mounting CSVs with a solver of my own, at every whole degree. They agreed on about 8,000 rows of conflicts, but for overlaps of a few hundredths of a millimeter and depths 0.006° apart. All 412 images had the right foot and axis, and left the other items alone.
- **Editing.** I tried double presses, half-typed entries before a drag or a mirror, mirrored angles that aren't listed, two tabs, full and damaged storage, files that were cut short or edited by hand, and odd names.
- **Size.** With 40 items in a heap, or all with the widest cone, a move took 0.9 to 1.5 seconds. Every row of a table of 98 conflicts could be reached, at a phone's width too.

I found no wrong conflict, coordinate or mirror image. The three bugs are all about Undo and replacing a design.

### Bugs

1. **Undo forgets all but the last 1,000 changes without warning, and a replaced design goes with them.**
   - Input: In the sample, rename Star camera A to "My camera". Choose "Start with the sample", and "Replace". Click Main engine, and hold Shift+Right until Right is 350, and then Shift+Left until it's −300. That's 1,000 moves of 1 mm, and took 32 seconds. Undo as far as it goes.
   - Right answer: The design with "My camera" comes back. README.md says that changes can be undone until the page is reloaded or another tab edits the design. The question said "Undo can bring yours back, but not after a reload."
   - What it did: Undo was disabled after the 1,000 moves, at the plain sample. The replaced design was lost.
2. **Replacing a design that can't be read promises an Undo that doesn't exist.**
   - Input: Cut the last three characters off "satellite" in the browser's local storage, and reload. Choose "Start with an empty body", and "Replace".
   - Right answer: No such promise. The question has just said "Your design couldn't be read, so Undo can't bring it back."
   - What it did: It said "Opened an empty body. Undo brings back the design that you had." Undo brought the sample, and the offer to download the unreadable design was gone.
3. **The sample counts as changed after a tick is taken off and put back.** Nothing is lost by this.
   - Input: In the sample, untick Star camera A's "Deployed 0°", and tick it again. Choose "Start with the sample".
   - Right answer: "That's the design that's already open", as it says after the same with "Deployed 135°". README.md says that it doesn't ask if the design is the same as the sample, "however it got that way".
   - What it did: It asked "Replace your design?"

### For the owner to decide

1. **Should removing an angle and adding it back leave an item off there?** In the sample, leave Trim thruster ticked only at Folded and 90°. Remove 90° in "Body and wings", and add it again. The thruster is now off at every deployed angle, and its conflict with +Y wing is gone. Nothing warns of it, since the Folded tick keeps "never checked" away.
2. **Should an image's name keep the end of the original's?** The image of "Cold gas nozzle 12" is "Cold gas nozzle 1 mirror", even when there's a "Cold gas nozzle 1". That one's image is then "Cold gas nozzle mirror 2". Someone who reads the mounting table would pair them wrongly.
3. **Should a file with a field that the page doesn't know be refused?** On the empty body, a new thruster on +X at Right 400, Up 250, with tilt 90, azimuth 90 and half-angle 5, hits a wing as it turns. In its file, change `"way"` to `"Way"` by hand. That opens with no warning, with the thruster at its ticked angles, and the page says "No conflicts".
4. **Is a whole degree fine enough for the widest wings?** Make the body 4000 along Z and the panels 4000 wide. Put a box of 10 by 10, and 400 high, on +Y at Right 17, Up 1900. The wing goes through it at 89.5°, and the page says "No conflicts". You decided that fractions aren't checked, and it took sizes near the limits to show this.
5. **Should Delete on a keep-out's button remove just the keep-out?** With the focus on "Remove keep-out 140° to 150°", it removes the whole item. Undo brings it back.
