# Notes

## Open questions about the spec
- **Does the opacity ceiling cover smudging?** Taken as yes: a smudge at half opacity moves a pixel
  at most halfway to what was dragged onto it.
- **Which size is "the current brush size" while the pressure changes?** Taken as the size of the
  dab that's about to be stamped.

## Rules that must always hold
1. My stroke has the same pixels however its samples were grouped into calls.
2. However long I scrub, one stroke never goes past the opacity that I chose.
3. Canceling a stroke gives me back exactly the canvas that I had.
4. Dabs are evenly spaced for the brush's current size, however fast or slowly I move the pen.
5. If I redraw only the rectangle that each call returns, my screen is never stale.
6. A wide brush keeps up with my hand, and a stroke takes memory only where it has been.
