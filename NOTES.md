# Notes

## Open questions
None so far.

## Rules that must always hold
1. A bookmark takes me back to exactly the same coordinates, however deep they are.
2. Saving a bookmark never loses one that I already had.
3. Neighboring cells never collapse onto the same number: the precision goes up first.
4. What I see is the Mandelbrot set, whichever arithmetic drew it.
5. A key always interrupts the drawing, however slow the view is.
6. The autopilot heads for the most varied part of the view, and backs out of a featureless one.
