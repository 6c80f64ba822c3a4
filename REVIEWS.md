# Reviews

## 2027-01-08, at 675c29c

**No bug was found.**

### What was tried

All but the last was on the built page, in Chromium.

- About 1,700 random moves in random shifts, with 266 throws: digging, putting back, drilling, filling
  in, the spin, replays, and reloads, some in mid-flight. After each, the page was compared with a
  separate model of the rules, for its forecast, refusals, sacks, orders, throws and rock left.
- Doing things twice: double clicks and double taps on buttons and dialogs, and Enter held down.
- Odd input: a shaky click, a right click, two fingers, a drag that ends off the picture, B on a
  slider, Ctrl+B, keys under a dialog, and a shift that's won while "Give up this shift?" is open.
- Kept shifts: cut short, impossible in four ways, replaced by another tab, and with storage full.
- The largest: off duty with all ten pockets dug, "Show gravity" and a ten-hour orbit. Windows from
  320 by 568 to 1440 by 900.
- slow/needs_drilling.sh, which passes.

### For the owner to decide

None of these breaks a stated rule, but each could hurt a player. The worst is first.

1. **One stray tap discards a tunnel without asking.** On "Straight through", dig both pockets, drill
   four bores and aim until "Eli will catch it at 4.9 m/s." Tap shift 7, and then 8. The bores and the
   aim are gone. README.md only promises to ask after a throw, but here nearly all the work comes
   before the first one. "Off duty" never asks. Should a bore or a changed aim count as work to lose?
2. **An old tab replaces newer progress without asking.** Open two tabs. In the second, fill an order
   on "Last freighter out", and close it. In the first, dig a pocket and reload. It's "First toss",
   and the other shift can't be got back. README.md does say that the one last played is kept.
3. **If the browser's storage is full, nothing says so.** Fill it, and finish "First toss". The page
   shows three stars and "Your best is 2." After a reload there are no stars. A half-played shift is
   lost in the same way.
4. **The forecast shrinks again when an order is filled, and the player is never told.** On "Hollow
   ground" a miss takes it to 1 h 40 min, and after the next delivery it's 50 min. That's deliberate,
   but the help and README.md only say that misses lengthen it.
5. **The view switch can hide the aim on a small screen.** At 800 by 390, off duty, dig Ada's gold.
   The switch covers the arrowhead and the top of the forecast. At 320 by 568, the small picture covers
   the end of the switch.

## 2027-01-08, a second review, at e7ceab1

**Two small bugs were found.** Neither loses work, or breaks a rule of flying or catching.

### Bugs

1. **A double click on one pocket can dig two.** In the miner's view, choose "Last freighter out", wait
   until Dara is upright, and double click the middle of Ada's opal without moving the pointer. At 1280
   by 800 that's the pink pocket at about (519, 527).
   - Right: only the opal is dug, Ada has it in hand, and 98% of the rock is left. The player pointed at
     one pocket. That's what a single click does, and a double click from space.
   - Seen: with the clicks 120 to 180 ms apart, Bo's ice is dug too. At 300 to 490 ms, it's Dara's gold.
     There's 93% of the rock, and the unwanted sack is the one in hand, so Throw would throw that.
     "Put back" mends it, if the player notices.
   - It happened in 15 of 22 tries on that pocket, by mouse and by touch at 390 by 800, but never at 200
     to 270 ms. It's rare elsewhere: off duty, 1 of 60 tries over all ten pockets dug two.
2. **In high contrast, a result of one star is shown as three.** Turn on forced colors, as Windows'
   contrast themes do. (This was Chromium's emulation, both light and dark.) On "First toss", throw the
   ice 62° left at 3.80 m/s. Throw the gold straight up at 0.50 m/s three times, and then 20° right at
   5.60 m/s.
   - Right: one star of three, since that's 5 throws and par is 2. A screen reader is told "1 of 3 stars".
   - Seen: the result has three solid stars, all alike. In the row of shifts, every one but the current
     shift has three solid stars too, though none has been played. In the dark theme, the current shift's
     number is black on dark blue.

### What was tried

All but the first was on the built page, in Chromium, and there was no page error.

- 12,474 throws, by every miner of every shift, with all pockets dug and bores where they're allowed,
  against a separate integrator with finer steps. Eight ended differently, all after more than two and a
  half hours in the air.
- Double clicks and taps on the picture, and off the middle of "Drill here", "Next shift" and the
  buttons of "Give up this shift?", where another control comes to lie under the pointer.
- Leaving the page and coming Back, with and without the browser's cache of pages, while aiming,
  placing a bore and in mid-flight. A slow network, and storage that's blocked or full.
- Keys after the focused control is disabled, on the gravity switch, and while a slider is being dragged.
  A reload at both ends of the Spin slider.
- Forced colors, reduced motion, a 24 px font, and windows from 1 by 1 to 5000 by 3000.
- 100 throws in one tab, putting the sack back after each. The page stayed under 6 MB of script memory.

### For the owner to decide

There's nothing new. The last review's point 3 didn't happen here: with storage full or blocked, the page
says "Your changes couldn't be saved on this device." from the first dig, and still does at the finish.
