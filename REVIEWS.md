# Reviews

## 2027-01-07, at 275864a
No bug was found.

### What was tried
- 57,000 random sessions of four strokes, on one core and several, with writes, cancels, README.md's
  undo, selections and the lock. Canvases were 0 to 20,000 pixels on a side, sizes 1e-300 to a
  million, stretches up to a million, and pens flat, nearly flat or on whole pixels. Every byte and
  rectangle matched tests/plain.stet, and every undo and redo was exact.
- 3,000 strokes against a separate floating-point painter, whose spacing, tap and tilt rules came
  from README.md and NOTES.md, since the plain engine shares the real one's spacing. No byte was off
  by more than 1.3. It had no grain, and took the curve of a dab's edge from the engine.
- README.md's three examples in another project, by `stet add`, and copying a canvas in mid-stroke.
- Time and memory, with 2,000-pixel brushes, thin nibs, the longest leap, canvases of 16,000 by
  16,000 and 3 by a million, and small, thin and whole-picture writes. Nothing was far from what
  README.md and NOTES.md say. Low flows stop short by just the steps that NOTES.md gives.

### For the owner to decide
Each of these looks deliberate, but could hurt a user. The canvas is 200 by 200 and white.
1. **A rectangle past the left or top edge stops the program, while one past the right or bottom is
   refused.** Writing columns 199 and 200 fails with `outside_canvas`. For columns -1 and 0, making
   the `Rect` panics before `write` or `select` is called, and an unsaved picture is lost. Dragging
   a pasted piece or a selection off the canvas gives such numbers. README.md didn't warn of this,
   and now does. Should they be refused too?
2. **Selecting or locking can block an undo.** Paint a line, select one pixel elsewhere, and write
   back what was there: it fails with `protected`. So does undoing an eraser once the lock is on.
   The program has to lift them, and keep its own copy of the selection, which can't be read back.
   This is NOTES.md's open question.
3. **A write ignores a selection's soft edge.** A pixel that's selected at 1 of 255 is replaced
   whole, so a filter that's written into a feathered selection gets a hard edge.
4. **A shaky tap still leaves a speck.** With size 20 and hardness 1, shake 2 pixels to and fro at
   pressure 0.05, press fully and lift. Eight such moves give the 20-pixel dot, and ten give a mark
   of 3 pixels by 1, though the pen never strayed more than 2.
5. **A leaning nib stops getting shorter once it's a pixel wide.** With size 4, hardness 1,
   `tilt_stretch` 20 and a flat pen, a sideways stroke should be 21, 8 and 4 pixels broad at
   pressures of 0.25, 0.1 and 0.05. All three touch 41 columns and only get fainter, so it fades
   where it would taper.
6. **A smudge carries paint across what's unselected.** With columns 0 to 59 black and only 140 to
   199 selected, a dry smudge from x = 50.5 to 150.5 (size 40, hardness 1, smudge 1) leaves the 80
   columns between them white, and turns column 145 black.

### What was called proved
In a scratch copy, all 445 claims were still proved after two slips: `finish` left out a tap's
extra dab, and a color's red and green were swapped. README.md now says that those are only tested.

## 2027-01-07, at df24d51
No bug was found. This review looked where the one above didn't.

### What was tried
- **Other builds.** 6,000 random strokes, from a program that added the package, gave the same
  bytes and rectangles in a plain build, a release, `--dev`, `--min` and `--no-avx512`. JavaScript
  and Wasm builds compile but weren't run, and no ARM build could be made.
- **Known answers.** 1,000 strokes, with smudges, tilts, erasers and the lock, were mirrored both
  ways and transposed. No byte differed by more than 1. Four strokes gave the same bytes in the far
  corner of canvases of 40,192 by 40,192, 999,936 by 512 and 512 by 999,936 as on a small one.
- **Grain,** which the last review's painter left out. The paper has no seam, repeats every 256
  pixels, and is the same for a smudge. More pressure or less grain never lightened a pixel.
- **Several canvases at once.** Eight copies, made in mid-stroke and sharing a selection, each took
  10,000 strokes on parallel threads, and matched the same strokes in turn. Memory didn't grow.
- **Pace.** With 15 ms of sleep between frames, a 2,000-pixel smudge averaged 1 to 2 ms a frame, and
  4 with all four cores busy. At a spacing of 0.01 it took 3, and at 0.001 it fell behind, at 25. A
  million samples in one call took about ten times as long as 100,000, or less.
- NaN, infinite and tiny readings and settings, and a look at the demo and a sheet of odd strokes.

### For the owner to decide
The six above still stand. These follow from the rules too, but could hurt a user. The canvas is 200
by 200 and white, and hardness is 1.
1. **Faint strokes never finish the job, however many there are.** After 1,000 strokes of an eraser
   at opacity 13 (5%), the pixel under them is still (9, 9, 9, 9). Painting (200, 240, 220) that way
   stops at (209, 249, 229). Each stroke is rounded to a byte, so opacity 5 stops 25 steps short,
   and 51 stops 2 short. NOTES.md gives such a limit for a low flow, but not for a low opacity.
2. **A fine line's weight depends on where it falls between pixels.** With size 1, a level line at
   y = 100.5 is one black row, and at y = 100 it's two rows that are 94% black. With size 2 it's
   nearly three rows at 100.5, and two at 100. So a size 1 line from (20, 100) to (180, 104) looks
   like rope, swelling from 1.0 to 1.9 pixels' worth of ink and back.
3. **Pressing without moving leaves no mark, unless the whole stroke is a tap.** With size 40, draw
   from (20.5, 100.5) to (100.5, 100.5) at pressure 0.1, press fully there, ease off and lift. The
   mark is 5 pixels tall at most, with no 40-pixel dot. The same goes for a press at its start.
4. **Rounding can drop a dotted line's last dot.** With size 50 and spacing 1.1, a line from
   (20, 100) to (130, 100) is two gaps long, and gets dots at 20 and 75 but not at 130. With spacing
   1.2, a line to (140, 100) gets all three. That's within the rounding that README.md allows, but a
   program that draws ruled lines would meet it.
5. **A little grain doesn't show at full pressure, which is `Sample`'s default.** With size 40 and
   grain 0.25, no pixel in the body of a black line is lighter than 3, since overlapping dabs fill
   the hollows. So the first quarter of a grain slider would seem to do nothing with a mouse.
