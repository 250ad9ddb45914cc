# Notes

## Open questions
1. Should a key's own notice replace `Not saved`? A newer notice replaces an older one, but I always
   get to see that a save failed, and `b` and `p` may arrive together. So the key's notice waits if
   the key was pressed before the warning reached the screen, and otherwise it replaces the warning.

## Rules that must always hold
1. A bookmark takes me back to exactly the same coordinates, however deep they are.
2. Saving a bookmark never loses one that I already had, though it takes the place of any of exactly
   the same view. A file with anything in it is never replaced, except by all of its bookmarks of
   other views, in their order and with their dates, and then the new one.
3. Neighboring cells never collapse onto the same number: the precision goes up first.
4. What I see is the Mandelbrot set, whichever arithmetic drew it.
5. A key always interrupts the drawing, however slow the view is, and even after another has been
   held. No press is lost or reordered, however far behind the terminal is.
6. The autopilot heads for the most varied part of the view, and backs out of every featureless one.
   It dives again once there's something to see.
7. The autopilot never dives from a view that's at least four fifths black.
8. I'm never left with a blank picture for want of colors.
9. Whatever it calls a copy is one. Where a flight ends, the center is inside a copy's main body,
   with just the period shown, however deep it is.
10. A key interrupts a search, a flight or a tour as promptly as it does the drawing. Once I've ended
    one, nothing more moves me.
11. However often I save one view, the list has it once. How I got back to it makes no difference.
12. After a save, the list's top line opens the view that I saved.
13. I always get to see that a save failed. Nothing that a search, a flight, a tour or the autopilot
    says replaces `Not saved`.
14. What's wholly outside the set never looks like the set: a pixel whose samples have all escaped is
    never black, whatever the colors.

## Other rules
- The center stays within 3 of 0 on each axis, and zooming out stops at the first view.
- Zooming out keeps the center's digits, so zooming in again returns to the same place.
- A sample stands for its point only to the digits in use. So after zooming far out from a small copy
  of the set, the one sample that's right on it may be colored. And where the set is far finer than
  a sample, rounding can change an escape time, as it does for about 1 in 100 on the autopilot's way.
- A place covers at least the same region on any terminal, and a resize keeps the place.
- The limit on iterations doubles, up to 8,388,608, while over 1 sample in 500 is undecided and the
  last doubling uncovered over 1 in 500, or at least half of all that has escaped, or nothing has
  escaped. A point that hasn't escaped by then is black, like the set. A deep view that reaches the
  highest limit takes about 300 MB. The drawing doesn't give up any sooner on a slow view, even if
  it takes hours, since a right picture is worth the wait.
- Colors are fitted to each view, so a point's color changes as the view does.
- In 16 colors, the outside is dark gray wherever black would be nearer. A pixel on the set's very
  edge is rounded as usual.
- Keys are read between slices of work, which take some tens of milliseconds. A slice includes at
  least one whole fixed-point iteration, which takes tenths of a second by ×10³⁰⁰⁰⁰⁰.
- On an idle machine with four cores, at up to 960 by 270, the next key acts within a second however
  long one was held. Every press counts, in order, but the views in between may not be shown. The
  exceptions are `b`, and `c` beyond about ×10³⁵⁰⁰⁰, where each press takes longer to work out the
  digits.
- A held `b` saves at every press, even if it lags, as it does once the file is some 5 MB.
- Keys and the drawing wait for the terminal to take each frame, which is some 6 MB at 960 by 270.
- If a key's bytes arrive far apart, the picture may blink for one frame.
- Keys that arrive together and spell one of the terminal's own sequences are taken for it, as Esc,
  `[` and `A` are for Up. That takes `[`, `]`, `O`, `P` or `_G` right after the Esc, and more after it.
- A key that doesn't move the view is handled at once, and the drawing then carries on.
- The slowest pixels add nothing to a part's variety, since a dive that hugs the set's very shore
  soon turns to noise and stalls.
- In a picture that isn't sharp yet, a coarse block is all black or all colored, as it's drawn. What's
  left on the screen from the last view doesn't count toward the four fifths.
- Each featureless view makes the autopilot's next retreat a level longer, until it gets past them.
- The autopilot waits up to five seconds for a sharp picture, and then goes by what can be seen. So
  does a tour at a copy, before its rest. Down to 100 levels and up to 960 by 270, each of the
  autopilot's moves comes within eight seconds of the last, unless a frame takes the terminal seconds.
- Each level beyond 100 adds at most a tenth of a second to that wait. On an idle machine at 80 by 24,
  it's 5 to 10 seconds at 1,000 levels, and about a minute at 20,000. At 960 by 270 it's some five
  times as long.
- The wait runs from when the view's drawing began, so a resize starts it again. Time spent suspended
  counts.
- The autopilot's route is partly drawn by lot. It moves to the next colors every 40 levels.
- On a terminal as small as 8 by 2 cells, the autopilot may go round in circles.
- During a glide, the status line names the view that it's gliding to, `b` saves that view, and `m`
  searches it. Keys and the mouse move on from its depth, but the mouse aims at what's on the screen.
  Esc lets the glide finish on that view.
- In a glide, the two views share their colors, so no edge shows between them.
- A resize during a search starts it again on the new picture, with the time that's left.
- A flight brings the heart to the center within four levels, and keeps the colors that I chose.
  If I narrow the terminal before then, the heart may be off the screen for part of one glide.
- A flight takes one glide for each level and doesn't wait for the picture, so slow views go by
  blurred.
- `m` takes over from a tour that's searching.
- A notice gets three seconds from when the terminal has taken it, unless a newer one replaces it,
  even one in the same words. A new search takes back `No small copy found here.`
- Only the newest notice waits behind `Not saved`. If it's from a search or the autopilot, it's
  dropped once the view has moved, as it does when a tour starts a new route. If it's from a key,
  it's dropped when a later one shows.
- `Not saved` shows over a dialog that would cover it. If the program ends while it's showing, it's
  printed on standard error too, and the exit code is as usual.
- A flight's notice replaces any but `Not saved`, and stays in place of the hints until the flight
  ends. Later notices cover it for their three seconds.
- A search gives up after 18 seconds. If it has found a copy by then, it flies to that one.
- The period shows once the flight's last glide is over. A resize or a refused move keeps it.
- Once a tour has been ten levels down, it searches the first view that the autopilot would dive
  from, even if it had to back out to find one. A new route counts its ten levels from the top.
- If the status line is too long, the arithmetic and the iterations are shortened, and then dropped.
- Bookmarks are listed newest first, with their date in UTC. To remove one, edit the file.
- Newest means last in the file, whatever the dates say. That also decides whose period is kept when
  a save replaces several bookmarks.
- An older version's flight could end a last digit away from today's, about once in 800. Such a
  bookmark is of another place, so flying to that copy and saving doesn't replace it.
- A save that replaces any says `Bookmarked ×2 again in` and the file's name.
- A regular file of no bytes has no bookmarks. `o` says so and leaves it empty, and `b` saves into it.
- Any other file that doesn't hold bookmarks, even one with only a newline, is reported and never
  overwritten. So is a pipe or a device, which isn't read.
- A failed save or read gives its reason first, and then the file's name just once, so a narrow
  terminal cuts off the name first. A failed save begins `Not saved`.
