# Reviews

## 2027-01-07, of 08275b3
I ran the built program on a pseudo-terminal, and found one bug.

### Bug: Esc and the key after it are both lost while the terminal is behind
**Input.** At 80 by 24 with 24-bit color, on a terminal that takes 125,000 bytes a second, as over a
1 Mbit/s link. Press `a` and wait two seconds. Press Esc, and 0.2 s later `b`. Esc is the one byte
0x1b, and each key is written by itself.

**The right answer.** The autopilot stops, and the view is saved. NOTES.md's rule 5 says that no press
is lost, and README.md that Esc stops the autopilot and ends a flight or a tour. Keys may wait for the
terminal, but they still have to count.

**What it did.** Neither key did anything, then or later, and there was no notice. No bookmark file
was made, and the autopilot dived on, away from the view that was to be saved.

| Terminal | Keys | Both lost |
|-|-|-|
| 80 by 24, 125 kB/s | `a`, then Esc and `b`, 0.2 s or 0.5 s apart | 6 of 6 times each |
| the same | `a`, then Esc and `q`, 0.2 s apart | 6 of 6: it doesn't quit |
| the same | `t` or `m`, then Esc and `b`, 0.2 s apart | 6 of 6 each: the tour or the flight goes on |
| 160 by 50, 1 MB/s | `a`, then Esc and `b`, 0.2 s apart | 6 of 6 |
| 960 by 270, read at full speed on an idle machine | `a`, then Esc and `q`, 0.2 s apart | 4 of 10 |

With `a` in place of Esc, nothing was lost on any of those terminals. Nor was it in the first with
the keys a second apart, or up to 320 by 90 when the output was read at full speed.

### For the owner to decide
1. **Lines that look alike come at ×1 too,** and not just deep down (NOTES.md's open question). Press
   `b`, `+` 20 times, `h`, `-` 20 times and `b`. There's no `again`, and the list has
   `×1  -0.7500 +0.0000i` twice, with no `…` on either. The ticket's words ask for one line.
2. **`m` finds nothing in an easy view,** as README.md allows. At 80 by 24, press `+` four times and
   `m`: it says `No small copy found here.` After one more `+`, it finds a copy of period 245, which
   was in the first picture too.
3. **In 16 colors, silver shows much of the outside as black,** just like the set. With TERM=xterm and
   no COLORTERM, press `p` four times. 1,269 of the first view's 3,520 pixels are black, against some
   450 in the other colors. A long dive comes to silver by itself.
4. **Time spent suspended counts against a search.** I stopped the program for 19 s during one, 3,000
   levels down at i. It then said `No small copy found here.`, and a second `m` found one.
5. **A period in the file is believed,** as README.md says. With `"period":7` added by hand to a
   bookmark at i, the list and the status line show `period 7`, though there's no copy there.

### What else I tried, and found right
- **The file:** 27 odd contents (cut short, two joined, another program's, unknown or repeated names,
  odd dates), links, devices, odd names, removing it while the list was open, and three runs saving
  180 views at once. No bookmark was lost, and nothing unreadable was overwritten. Thirty saves into
  16 MB took under 3 s.
- **The picture:** 19 views down to level 901, against big integers. They differed only slightly, or
  where the set is finer than a sample. A model of the limit on iterations left under 0.4% wrongly
  black in some 7,900 views of the shore.
- **Copies:** 326 that `m` found after random clicks, with heart, period and level checked in long
  floats, and shape below period 400. The 266 that were found again had exactly the same coordinates.
- **Steering:** 15 minutes each of the autopilot and a tour, the autopilot from six awkward places,
  3,250 random keys, clicks and resizes, terminals from 1 by 1 to 960 by 270, `c` at level 100,000,
  pipes in place of the terminal, and signals. There was no panic or hang.
