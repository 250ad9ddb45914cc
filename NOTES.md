# Notes

## Rules that must always hold
1. A bookmark takes me back to exactly the same coordinates, however deep they are.
2. After a save, the list has that view just once, on its top line, however I got back to it. No
   other bookmark is lost: a file with anything in it is only ever replaced by all of its bookmarks
   of other views, in their order and with their dates, and then the new one.
3. I always get to see that a save failed. Nothing that a search, a flight, a tour or the autopilot
   says replaces `Not saved`.
4. Neighboring cells never collapse onto the same number: the precision goes up first.
5. What I see is the Mandelbrot set, whichever arithmetic drew it.
6. The colors never hide the picture. I'm never left with a blank one for want of colors, and a pixel
   whose samples have all escaped is never black.
7. A key always interrupts the drawing, a search, a flight or a tour, each as promptly, however slow
   the view is, and even after another key has been held. No press is lost or reordered, however far
   behind the terminal is. Once I've ended a search, a flight or a tour, nothing more moves me.
8. The autopilot heads for the most varied part of the view. It backs out of every featureless one,
   which includes any that's at least four fifths black, and dives again once there's something to see.
9. Whatever it calls a copy is one. Where a flight ends, the center is inside a copy's main body,
   with just the period shown, however deep it is.

## Other rules

### Moving around
- The center stays within 3 of 0 on each axis, and zooming out stops at the first view.
- Zooming out keeps the center's digits, so zooming in again returns to the same place.
- A place covers at least the same region on any terminal.
- During a glide, the status line names the view that it's gliding to, `b` saves that view, and `m`
  searches it. Keys and the mouse move on from its depth, but the mouse aims at what's on the screen.
  Esc lets the glide finish on that view.

### The picture
- A sample stands for its point only to the digits in use. So after zooming far out from a small copy
  of the set, the one sample that's right on it may be colored. And where the set is far finer than
  a sample, rounding can change an escape time, as it does for about 1 in 100 on the autopilot's way.
- The limit on iterations doubles, up to 8,388,608, while over 1 sample in 500 is undecided and the
  last doubling uncovered over 1 in 500, or at least half of all that has escaped, or nothing has
  escaped. That may take hours, and about 300 MB in a deep view. A point that hasn't escaped by then
  is black, like the set.
- Colors are fitted to each view, so a point's color changes as the view does. In a glide, the two
  views share their colors, so no edge shows between them.
- In 16 colors, a pixel that's wholly outside the set is dark gray wherever black would be nearer.

### Keys and slow terminals
- Keys are read between slices of work, which take some tens of milliseconds. A slice includes at
  least one whole fixed-point iteration, which takes tenths of a second by ×10³⁰⁰⁰⁰⁰. After a key that
  doesn't move the view, the drawing carries on.
- On an idle machine with four cores, at up to 960 by 270, the next key acts within a second however
  long one was held, though the views in between may not be shown. Two keys can fall behind. `b` saves
  at every press, which lags once the file is some 5 MB, and `c` works out the digits at every press,
  which lags beyond about ×10³⁵⁰⁰⁰.
- Keys and the drawing wait for the terminal to take each frame, which is some 6 MB at 960 by 270.
- If a key's bytes arrive far apart, the picture may blink for one frame.
- Keys that arrive together and spell one of the terminal's own sequences are taken for it, as Esc,
  `[` and `A` are for Up. That takes `[`, `]`, `O`, `P` or `_G` right after the Esc, and more after it.

### The autopilot
- Its route is partly drawn by lot. It moves to the next colors every 40 levels.
- The slowest pixels add nothing to a part's variety, since a dive that hugs the set's very shore
  soon turns to noise and stalls.
- In a picture that isn't sharp yet, a coarse block is all black or all colored, as it's drawn. What's
  left on the screen from the last view doesn't count toward the four fifths.
- Its retreats go back to one level once it has got past the featureless views that lengthened them.
- Down to 100 levels, it waits up to five seconds for a sharp picture, and then goes by what can be
  seen. At up to 960 by 270, each of those moves comes within eight seconds of the last, unless a
  frame takes the terminal seconds.
- Each level beyond 100 adds at most a tenth of a second to that wait. On an idle machine at 80 by 24,
  it's 5 to 10 seconds at 1,000 levels, and about a minute at 20,000. At 960 by 270 it's some five
  times as long.
- The wait runs from when the view's drawing began, so a resize starts it again. Time spent suspended
  counts.
- On a terminal as small as 8 by 2 cells, it may go round in circles.

### Searches, flights and tours
- A search gives up after 18 seconds. If it has found a copy by then, it flies to that one.
- A resize during a search starts it again on the new picture, with the time that's left.
- A flight brings the heart to the center within four levels, and keeps the colors that I chose.
  If I narrow the terminal before then, the heart may be off the screen for part of one glide.
- A flight takes one glide for each level and doesn't wait for the picture, so slow views go by
  blurred.
- Once a tour has been ten levels down, it searches the first view that the autopilot would dive
  from, even if it had to back out to find one. A new route counts its ten levels from the top.

### The status line and notices
- If the status line is too long, the arithmetic and the iterations are shortened, and then dropped.
- The period shows once the flight's last glide is over. A resize or a refused move keeps it.
- A notice gets three seconds from when the terminal has taken it, unless a newer one replaces it,
  even one in the same words. A new search takes back `No small copy found here.`
- A flight's notice replaces any but `Not saved`, and stays in place of the hints until the flight
  ends. Later notices cover it for their three seconds.
- A key's notice waits if the key was pressed before `Not saved` reached the screen, and otherwise
  replaces it.
- Only the newest notice waits behind `Not saved`. If it's from a search or the autopilot, it's
  dropped once the view has moved, as it does when a tour starts a new route. If it's from a key,
  it's dropped when a later one shows.
- `Not saved` shows over a dialog that would cover it.

### Bookmarks
- Bookmarks are listed newest first, with their date in UTC. To remove one, edit the file.
- Newest means last in the file, whatever the dates say. That also decides whose period is kept when
  a save replaces several bookmarks.
- An older version's flight could end a last digit away from today's, about once in 800. Such a
  bookmark is of another place, so flying to that copy and saving doesn't replace it.
- A regular file of no bytes has no bookmarks. `o` says so, and `b` saves into it. Any other file that
  doesn't hold bookmarks, even one with only a newline, is reported and never overwritten. So is a
  pipe or a device, which isn't read.
- A failed save or read gives its reason first, and then the file's name just once, so a narrow
  terminal cuts off the name first.
