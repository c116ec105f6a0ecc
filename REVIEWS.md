# Reviews

## 2027-01-07, at 275864a
No bug was found.

### What was tried
- 57,000 random sessions of four strokes, on one core and several, with writes, cancels, README.md's
  undo, selections and the lock. Canvases were 0 to 20,000 pixels on a side, sizes 1e-300 to a
  million, stretches up to a million, and pens flat, nearly flat or on whole pixels. Every byte and
  rectangle matched tests/plain.stet, and every undo and redo was exact.
- 3,000 strokes against a separate floating-point painter, whose spacing, tap and tilt rules came
  from README.md and NOTES.md, since the plain engine shares the real one's spacing. No byte was off
  by more than 1.3. It had no grain, and took the curve of a dab's edge from the engine.
- README.md's three examples in another project, by `stet add`, and copying a canvas in mid-stroke.
- Time and memory, with 2,000-pixel brushes, thin nibs, the longest leap, canvases of 16,000 by
  16,000 and 3 by a million, and small, thin and whole-picture writes. Nothing was far from what
  README.md and NOTES.md say. Low flows stop short by just the steps that NOTES.md gives.

### For the owner to decide
Each of these looks deliberate, but could hurt a user. The canvas is 200 by 200 and white.
1. **A rectangle past the left or top edge stops the program, while one past the right or bottom is
   refused.** Writing columns 199 and 200 fails with `outside_canvas`. For columns -1 and 0, making
   the `Rect` panics before `write` or `select` is called, and an unsaved picture is lost. Dragging
   a pasted piece or a selection off the canvas gives such numbers. README.md didn't warn of this,
   and now does. Should they be refused too?
2. **Selecting or locking can block an undo.** Paint a line, select one pixel elsewhere, and write
   back what was there: it fails with `protected`. So does undoing an eraser once the lock is on.
   The program has to lift them, and keep its own copy of the selection, which can't be read back.
   This is NOTES.md's open question.
3. **A write ignores a selection's soft edge.** A pixel that's selected at 1 of 255 is replaced
   whole, so a filter that's written into a feathered selection gets a hard edge.
4. **A shaky tap still leaves a speck.** With size 20 and hardness 1, shake 2 pixels to and fro at
   pressure 0.05, press fully and lift. Eight such moves give the 20-pixel dot, and ten give a mark
   of 3 pixels by 1, though the pen never strayed more than 2.
5. **A leaning nib stops getting shorter once it's a pixel wide.** With size 4, hardness 1,
   `tilt_stretch` 20 and a flat pen, a sideways stroke should be 21, 8 and 4 pixels broad at
   pressures of 0.25, 0.1 and 0.05. All three touch 41 columns and only get fainter, so it fades
   where it would taper.
6. **A smudge carries paint across what's unselected.** With columns 0 to 59 black and only 140 to
   199 selected, a dry smudge from x = 50.5 to 150.5 (size 40, hardness 1, smudge 1) leaves the 80
   columns between them white, and turns column 145 black.

### What was called proved
In a scratch copy, all 445 claims were still proved after two slips: `finish` left out a tap's
extra dab, and a color's red and green were swapped. README.md now says that those are only tested.
