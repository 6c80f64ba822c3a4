# Reviews

## 2027-01-08, at 675c29c

**No bug was found.**

### What was tried

All but the last was on the built page, in Chromium.

- About 1,700 random moves in random shifts, with 266 throws: digging, putting back, drilling, filling
  in, the spin, replays, and reloads, some in mid-flight. After each, the page was compared with a
  separate model of the rules, for its forecast, refusals, sacks, orders, throws and rock left.
- Doing things twice: double clicks and double taps on buttons and dialogs, and Enter held down.
- Odd input: a shaky click, a right click, two fingers, a drag that ends off the picture, B on a
  slider, Ctrl+B, keys under a dialog, and a shift that's won while "Give up this shift?" is open.
- Kept shifts: cut short, impossible in four ways, replaced by another tab, and with storage full.
- The largest: off duty with all ten pockets dug, "Show gravity" and a ten-hour orbit. Windows from
  320 by 568 to 1440 by 900.
- slow/needs_drilling.sh, which passes.

### For the owner to decide

None of these breaks a stated rule, but each could hurt a player. The worst is first.

1. **One stray tap discards a tunnel without asking.** On "Straight through", dig both pockets, drill
   four bores and aim until "Eli will catch it at 4.9 m/s." Tap shift 7, and then 8. The bores and the
   aim are gone. README.md only promises to ask after a throw, but here nearly all the work comes
   before the first one. "Off duty" never asks. Should a bore or a changed aim count as work to lose?
2. **An old tab replaces newer progress without asking.** Open two tabs. In the second, fill an order
   on "Last freighter out", and close it. In the first, dig a pocket and reload. It's "First toss",
   and the other shift can't be got back. README.md does say that the one last played is kept.
3. **If the browser's storage is full, nothing says so.** Fill it, and finish "First toss". The page
   shows three stars and "Your best is 2." After a reload there are no stars. A half-played shift is
   lost in the same way.
4. **The forecast shrinks again when an order is filled, and the player is never told.** On "Hollow
   ground" a miss takes it to 1 h 40 min, and after the next delivery it's 50 min. That's deliberate,
   but the help and README.md only say that misses lengthen it.
5. **The view switch can hide the aim on a small screen.** At 800 by 390, off duty, dig Ada's gold.
   The switch covers the arrowhead and the top of the forecast. At 320 by 568, the small picture covers
   the end of the switch.
