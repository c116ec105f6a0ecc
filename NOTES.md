# Notes

## Rules that must always hold
1. My stroke has the same pixels however its samples were grouped into calls.
2. However long I scrub, one stroke never goes past the opacity that I chose, scaled by the
   selection. For an eraser, that's the most that it takes away, and one that doesn't smudge never
   raises a byte.
3. I get back exactly the picture that I had if I cancel a stroke, or if I finish it and at once
   write back what I read before it.
4. Dabs are evenly spaced for the brush's current size, however fast or slowly I move the pen, and a
   line that's a whole number of gaps long ends with a dot. A tap's extra dab is the one exception.
5. If I press and lift within the width of my dot, I get a dot for at least nine tenths of my
   firmest pressure, however the pen skidded. That width is measured along the pen's path.
6. My nib lies the way that my pen leans, and one lean stretches it equally in every direction. Its
   length follows my pressure, down to one pixel.
7. If I redraw only the rectangle that each call returns, my screen is never stale.
8. What I've protected never changes: no byte of an unselected pixel, and no alpha while it's
   locked, whatever the brush or the patch that's written.
9. If no color byte of my picture is above its alpha, no stroke makes one so.
10. A write is all or nothing. Either it's refused and changes nothing, or its rectangle then reads
    as I gave it, no other pixel changes, and later strokes treat its pixels like loaded ones.
11. A rectangle that reaches past any side of the canvas is refused alike, and changes nothing.
12. A wide brush keeps up with my hand, and a stroke takes memory only where it has been. A write's
    time and memory follow its patch's size, apart from the one pause when an opaque canvas is given
    a patch that isn't.

## Other rules
- The path runs straight from each sample to the next, with no smoothing. The first sample always
  gets a dab. The last doesn't, unless one is due there or it's a tap's firmest.
- While the pressure changes, the spacing follows the size of the dab that's about to be stamped,
  whatever its tilt. That dab goes at the first place where it's due, even if the brush swells so
  fast that none is due at the next sample. Rounding may change a gap by 0.00001 pixels, plus 1e-11
  of the gap at full pressure.
- A dab also counts as due where the path ends if it's within 0.00001 pixels, at the pressure that
  the pen has there. Rounding adds up, so beyond 25,000 pixels of path that grows in proportion, to
  at most 0.0005. Such a dab smudges like any other, and can be a tap's dot. Pressing harder in
  place first doesn't lose it.
- The pen may leave the canvas and come back, and the spacing carries on while it's away. Even a
  wild sample is walked dab by dab, so a fine brush takes about a second for the longest leap, or
  two if its nib leans.
- A tap's extra dab goes at the first of the stroke's firmest samples, and lays paint but drags
  nothing. It's stamped when all of these hold:
  - The whole path is shorter than the brush's diameter at that sample, or than one pixel if that's
    more.
  - That sample is firmer than the first, and the brush's `pressure_size`, `pressure_flow` or
    `grain` is above 0.
  - No dab after the stroke's first had at least nine tenths of that sample's pressure.
- Seen from above, the pen points along (tan `tilt_x`, tan `tilt_y`), and its lean from upright is
  the arctangent of that vector's length. If just one tilt is 90 or -90, it lies flat along that
  axis, and if both are, along the diagonal that their signs give. Each tilt changes steadily
  between samples.
- A dab is stretched evenly with the lean. So is its soft edge, so even a hard nib has softer tips
  than sides.
- A dab that's less than a pixel wide is drawn a pixel wide, but keeps its true length, or one pixel
  if that's more. It's fainter by its true area over its drawn area.
- A stroke's returned rectangle is the box around the call's dabs, cut to the canvas and then to the
  selection's rectangle. It can include pixels that stayed the same, even if they're protected.
- Paint builds up in 128ths of a byte's steps, so a flow below 0.008 can stop short of the opacity:
  by 1 step at 0.004, by 4 at 0.001 and by 43 at 0.0001. A flow of 0.00001 paints nothing.
- Colors are mixed as they're stored, with no gamma correction. Loaded and written pixels aren't
  checked for being premultiplied.
- There's one paper. It's fixed to the canvas, repeats every 256 pixels, and affects smudging too.
- Smudging moves paint by whole pixels, includes the stroke's own paint, drags transparency like any
  color unless the alpha is locked, and brings nothing in from outside the canvas. At half opacity,
  it moves a pixel at most halfway to what was dragged onto it. An eraser that smudges drags first,
  and then erases.
- A stroke is worked out as if there were no selection, and costs as much. So a smudge can drag
  paint in from outside, or carry it across a protected strip.
- The selection scales how much of the stroke shows at a pixel, and rounds that to 255ths. So on a
  soft edge, selecting at 102 can differ by one step from an opacity of 102.
- Under the lock, with alphas as fractions, a color byte moves toward `laid byte × pixel's alpha +
  pixel's byte × (1 − laid alpha)`, whether that's laid by paint or by dragging. For paint that
  doesn't smudge, that's rounded to a whole byte.
- A stroke also keeps an index that spans the gaps between the places that it has been, at about 2%
  of the memory that paint there would take.
- During a stroke, even a call that would leave the selection or the lock as it is gets refused, and
  so does an empty write.
