# Reviews

## 2027-01-07, of 08275b3
I ran the built program on a pseudo-terminal, and found one bug.

### Bug: Esc and the key after it are both lost while the terminal is behind
**Input.** At 80 by 24 with 24-bit color, on a terminal that takes 125,000 bytes a second, as over a
1 Mbit/s link. Press `a` and wait two seconds. Press Esc, and 0.2 s later `b`. Esc is the one byte
0x1b, and each key is written by itself.

**The right answer.** The autopilot stops, and the view is saved. NOTES.md's rule 5 says that no press
is lost, and README.md that Esc stops the autopilot and ends a flight or a tour. Keys may wait for the
terminal, but they still have to count.

**What it did.** Neither key did anything, then or later, and there was no notice. No bookmark file
was made, and the autopilot dived on, away from the view that was to be saved.

| Terminal | Keys | Both lost |
|-|-|-|
| 80 by 24, 125 kB/s | `a`, then Esc and `b`, 0.2 s or 0.5 s apart | 6 of 6 times each |
| the same | `a`, then Esc and `q`, 0.2 s apart | 6 of 6: it doesn't quit |
| the same | `t` or `m`, then Esc and `b`, 0.2 s apart | 6 of 6 each: the tour or the flight goes on |
| 160 by 50, 1 MB/s | `a`, then Esc and `b`, 0.2 s apart | 6 of 6 |
| 960 by 270, read at full speed on an idle machine | `a`, then Esc and `q`, 0.2 s apart | 4 of 10 |

With `a` in place of Esc, nothing was lost on any of those terminals. Nor was it in the first with
the keys a second apart, or up to 320 by 90 when the output was read at full speed.

### For the owner to decide
1. **Lines that look alike come at ×1 too,** and not just deep down (NOTES.md's open question). Press
   `b`, `+` 20 times, `h`, `-` 20 times and `b`. There's no `again`, and the list has
   `×1  -0.7500 +0.0000i` twice, with no `…` on either. The ticket's words ask for one line.
2. **`m` finds nothing in an easy view,** as README.md allows. At 80 by 24, press `+` four times and
   `m`: it says `No small copy found here.` After one more `+`, it finds a copy of period 245, which
   was in the first picture too.
3. **In 16 colors, silver shows much of the outside as black,** just like the set. With TERM=xterm and
   no COLORTERM, press `p` four times. 1,269 of the first view's 3,520 pixels are black, against some
   450 in the other colors. A long dive comes to silver by itself.
4. **Time spent suspended counts against a search.** I stopped the program for 19 s during one, 3,000
   levels down at i. It then said `No small copy found here.`, and a second `m` found one.
5. **A period in the file is believed,** as README.md says. With `"period":7` added by hand to a
   bookmark at i, the list and the status line show `period 7`, though there's no copy there.

### What else I tried, and found right
- **The file:** 27 odd contents (cut short, two joined, another program's, unknown or repeated names,
  odd dates), links, devices, odd names, removing it while the list was open, and three runs saving
  180 views at once. No bookmark was lost, and nothing unreadable was overwritten. Thirty saves into
  16 MB took under 3 s.
- **The picture:** 19 views down to level 901, against big integers. They differed only slightly, or
  where the set is finer than a sample. A model of the limit on iterations left under 0.4% wrongly
  black in some 7,900 views of the shore.
- **Copies:** 326 that `m` found after random clicks, with heart, period and level checked in long
  floats, and shape below period 400. The 266 that were found again had exactly the same coordinates.
- **Steering:** 15 minutes each of the autopilot and a tour, the autopilot from six awkward places,
  3,250 random keys, clicks and resizes, terminals from 1 by 1 to 960 by 270, `c` at level 100,000,
  pipes in place of the terminal, and signals. There was no panic or hang.

## 2027-01-07, second review, of 814aa78
I ran the built program on a pseudo-terminal and in tmux, on an idle machine with four cores. I found
two more bugs, both on large terminals. The Esc bug above is still open.

### Bug 1: keys wait for seconds after the wheel is turned in a dialog
**Input.** At 960 by 270, with the output read at full speed, wait for the sharp picture. Press `b`
and `o`. Send 100 notches of the wheel at once, each `ESC [<65;481;136M`. A tenth of a second later,
press `q` twice, to close the list and to quit.

**The right answer.** It quits within a second. README.md says that at this size `q` acts within a
second "after a hundred presses at once of any key but `b`, or of the mouse". The wheel is an ordinary
way to scroll a long list.

**What it did.** It took over five seconds, and a longer scroll makes it worse.

| Terminal | Dialog | Input | Time to quit |
|-|-|-|-|
| 960 by 270 | the list, `?` or `c` | 100 notches at once | 5.0 to 5.7 s, in 19 of 19 runs |
| the same | the list | 60 notches a second, for 5 s | 4.5 to 8.9 s, in 8 of 8 |
| 480 by 135 | the list, `?` or `c` | 100 notches at once | 1.2 to 1.3 s, in 7 of 7 |

It's under 0.2 s with no dialog open, with Down in place of the wheel, or if the `q` is sent in the
same write as the notches. The wait also brings on the Esc bug: with Esc to close the list, and `q`
half a second later, the program was still running after 12 s, in 5 of 5 runs.

### Bug 2: the autopilot waits far more than a few seconds in a slow view
**Input.** At 960 by 270, press `+` 20 times, and then `a`.

**The right answer.** It backs out within a few seconds. NOTES.md says that it "waits a few seconds
for a sharp picture, and then goes by what can be seen", with no exception for size or depth.

**What it did.** It waited 23 s before each retreat, and the screen was still black after a minute and
a half. The same wait is 4.5 s at 80 by 24, 7 s at 240 by 67, and 10 s at 480 by 135.

It grows with depth too. At 80 by 24, from a bookmark at exactly 0.25 + 0i, 20,000 levels down, each
wait was 75 s on a black screen, and it rose three levels in two and a half minutes. A comment in the
code allows more time "where the numbers are very long", so that part may only need saying in NOTES.md.

### For the owner to decide
1. **A flight that sets off wipes out `Not saved`.** Start with `no/x.json`, where there's no such
   folder, and press `m` and `b` together. The warning shows for under 5 ms, and the flight leaves the
   view that wasn't saved. With `b` 0.8 s into a longer search, it showed for 0.35 s.
2. **A repeated notice doesn't get its three seconds.** With that file, press `b`, and again 2.9 s
   later. `Not saved` goes 0.1 s after the second press, though that save failed too.
3. **In fixed point, the set's thinnest lines can lose their black,** which is the rounding that
   NOTES.md allows. At -2, 36 levels down or more, press `l` twice: the real axis is a dark line. After
   `k` it's a paler one, though the same points are sampled. At 30 levels it stays dark.

### What else I tried, and found right
- **Deeper pictures:** 28 small views against big integers, down to level 2,501, on both sides of where
  floats underflow, and at copies near i and -2. All but four differed in two pixels or fewer. Those
  four are near -2, and the worst differed only along lines that fall right on the samples, as in item 3.
- **Dialogs:** `c` down to level 4,200, where it scrolls, and the list by keys and clicks, opened again
  after scrolling, and with several keys in one write.
- **The terminal:** Ctrl-Z in a flight and in the list, a resize while suspended, hanging up, keys
  typed before it starts, a size of 0 by 0, a held Esc or Ctrl-L, and a 400 kB paste. Drawing and
  searching kept pace on a 1 Mbit/s terminal.
- **The file:** its permissions, a hard link, a byte order mark with CRLF, a limit on file size, and a
  folder that's missing or removed. No bookmark was lost.
- **Other shapes of terminal:** eight minutes each of tours at 160 by 45, at 40 by 12 and under random
  resizes, and of the autopilot at 30 by 60 and 200 by 8. None stalled or panicked.
