# Reviews

## 2027-01-08, at bd36ba5

One small bug, in the keys. I found no lost tiles, wrong timing, wrong stars or panic.

### Bug: `[` and `]` do nothing on a Mac keyboard that types them with Option

- **Input.** In desert 1, drag from (94, 291) to (294, 291). Then type `[` as a German Mac keyboard does, with Option+5. I had no Mac, so I told Chromium that it was on one, and sent it that key: `key` "[", `code` "Digit5", with Alt held.
- **Right answer.** The circle moves back from (274, 291) to (256, 291), as it does for a plain `[`. "How to play" lists that key, and README.md says that the keys "can play the whole game".
- **What it did.** The circle stayed put. `]` is typed with Option there too, and no other key circles a tile to fork from. So that player can't fork by keyboard, and can't follow a desert's solution. A `[` sent with AltGr alone worked.

### For the owner to decide

README.md gives both of these rules, so they aren't bugs.

1. **Should a flicked wave stop at a used crossing?** The ticket says that the tiles follow "through to their gongs", and SPEC.md that the later wave stops. The page follows SPEC.md. In `?desert=1#AAAsGAABLBgAAiwYAAMsGAAELBgABSwYAAYsGAABGAYACCEIAAkoDwAKLBgACyghAAwhKAANGCoADhgqAA8YKgAQGCo`, a flick ends at 15, 3, 162, and nothing can topple the last three. The coach then speaks only of the bend, though the crossing stopped them.
2. **Should a crossing in the sharp bend itself be an exception?** In `?desert=1#AAAsGAABLBgAAiwYAAMsGAAELBgABSwYAAYsGAABJg4ACCoWAAkqGAAKLBgACxguAAwYKgANGCo`, a flick ends at 15, 0, 165. Both lines have fallen on both sides of their crossing, though the help says "A crossing works once". Stars aren't affected.

You've already settled two other gaps, which behave as README.md says. A link that's cut between two tiles opens as a shorter run. And the wave that's ahead where two lines meet can lose: it did at 58 of 497 contested crossings in random tangles, with a lead of 41 ms at most.

### What I tried

On the built page, in Chromium:

- The ticket's links, pushed and flicked to their ends. F twice, during a run, with Ctrl, with Caps Lock and from the timeline. I counted the sounds that a push and a flick start, but didn't listen.
- About 2,100 random steps in two tabs: drags with each tool, keys in the middle of a drag, links, Keep, Undo, Redo and reloads, with some 250 pushes and 600 flicks. The counts, the picture and the save always agreed. Each push matched its forecast, and no flick changed a run's stars.
- A tab that was frozen, or restored by Back, after another had saved. Both caught up. Full storage gave a notice.
- Damaged, padded and 500 KB links, bad desert numbers, keys inside the picker and the help, and letting go outside the desert.
- Opening all 999 deserts, none of which took over 0.3 s, and pulling in a tangle of 148 tiles. Seven screens from 320 to 1,366 pixels wide, none of which scrolled sideways.

On the rules, in tests that I didn't commit:

- About 10,000 pulls of 6 units, in 25 solutions and on wavy lines. Fewer than 1 in 100 was refused, and none moved a time by over 150 ms. Pulls smoothed every corner that I tried, from 60° to 150°.
- 400 tangles that were forked, picked up, pulled, saved and flicked to their ends, and 9,000 presses on sand, on rocks and past the edge.

### Slips that the proofs let through

The code is right in each of these places. But in a scratch copy with these changes, `stet prove` still proved all 111 claims. I didn't run the tests on them.

- `as_fork: as_fork or step > 0` in `stand_chain`. A pull then moves the rest of its line onto a new one, with a new age.
- `.line >=` in place of `.line ==` in `is_between`, which the claims share with the code. A newer line's tiles then count as part of the stretch.
- `return 75` for the first tile in `arrival`, which makes every gong late.
- Dividing the answer of `stalled_since` by 600, which can flick a later stall first.

## 2027-01-08, at 565c4c9

A second look at the same code, in places that the review above didn't try. Three bugs: one loses tiles and stars, but is rare, and two are small. I found no wrong timing or panic.

### Bug 1: after one failed save, a tab can stop saving for good, and doesn't say so again

- **Input.** In desert 1, press the up arrow. Fill the site's localStorage with other keys, as another page on the same host could, and press 4. Dismiss the notice that the save failed, and remove those keys. In a second tab, open desert 2, press the up arrow, and close that tab. Back in the first, press the down arrow, open the link of TICKET.md's case 6, keep it, push it to its end, and reload.
- **Right answer.** 0, 120, 60, and three stars. There's room again, and README.md says that "Keep this run" saves the tiles, and that the browser keeps a desert's best stars. The same steps without the second tab give just that. Failing that, the page should say that the run wasn't saved.
- **What it did.** It showed the run as kept, and the desert with three stars, with no notice. The reload gave 0, 2, 178, and no stars. A tab in that state also showed desert 2 without the other tab's tiles, and saved nothing there either.

### Bug 2: a press on a gong or on bare sand can ignore the only unfinished line

- **Input.** Keep desert 1's solution. Pick up the tile at (781, 546), and choose Draw. Reload, and press gong 9.
- **Right answer.** The line goes on to gong 9, which gives 0, 116, 64, as it does without the reload. README.md says that a press on bare sand or on a gong "leads the unfinished line there", and there's only one.
- **What it did.** Nothing: still 0, 107, 73, and no word on why. The 9 key did nothing too. It happens without a reload as well: drag from (94, 291) to (294, 291), fork from (166, 291) through (250, 200) to (400, 120), and press gong 6. A press on gong 4 or on bare sand then lays nothing. Pressing the line's last tile first gets round it.

### Bug 3: holding P down stops the run that it began

- **Input.** Open any run, and hold P until the key repeats.
- **Right answer.** One press is one push, and the run plays.
- **What it did.** Each repeat stopped the run or began it again. After 1 repeat, or 15, the tiles were standing and nothing played. After 2, the run had started over.

### For the owner to decide

1. **Should Push fit on a phone's screen along with the desert?** The tests check that at 360 by 760 and 390 by 800, but with a mouse. With a touch screen the buttons are larger, the top bar takes three rows, and both sizes overflow. At 360 by 760, a borrowed run's notice ends at 857, with its two buttons off the screen. At 390 by 664, none of Push or the notice shows, so nothing in sight says that the run isn't saved. Swiping the desert to scroll to them laid 50 tiles. A swipe in the margin does scroll.
2. **Is 3 units enough for "letting go where you pressed" on a phone?** At 360 pixels wide, that's under 2 pixels. In desert 1's solution, I pulled (548, 365) with a finger and let go 2 pixels from where I pressed, and 16 tiles had moved. A touch at (548, 385) that slid 2 pixels moved 18, and took gong 9 from Perfect to On beat. A phone has no Escape, though Undo is there.
3. **Should a save that can't be read at all get a notice?** With the last 9 characters cut from localStorage's `deserts`, the page opened bare and said nothing, and the next change left only that desert in the save. The old text is kept as `deserts.unread`, but the page doesn't offer it. README.md says that "a damaged save keeps its other tiles". A test expects the bare desert, and I know of no way for a player to cause this.
4. **Should the keys work on a Russian keyboard?** The keys in the places of P, F, `[` and comma did nothing, though Ctrl+Z worked. This goes with the bug in the review above.
5. **Should a long push number fewer beats, as a flicked run does?** One line of 166 tiles round the edge of desert 1 lasts 25 beats. At 360 pixels wide, the timeline's numbers from 10 on run together, and can't be read.

### What I tried

On the released page, in Chromium. The touch screen and the keyboards were emulated.

- Links to the solutions of 990 deserts, written by native code and opened in the page's JavaScript. Every count and forecast agreed. My log cut the other nine links short.
- A touch screen at about a dozen sizes, and at some of them drawing, dragging back over the tile that was pressed, pulling, turning the phone during a drag, and double taps on the notice's buttons. With the processor slowed six times, no move of a long drag took over 0.31 s.
- Storage that was blocked, cut short, or full and then freed, in one tab and in two.
- Keys just after the focused button or the timeline was disabled, AZERTY, the number pad, and twelve odd entries in the picker.
- Back during a drag, leaving a desert during a run, a right click during a drag, and a drag with the whole page selected.
- When the drums and gongs are set to sound, through a push and a flick, twice. A push's gongs were within about 25 ms of the table. I didn't listen.

In a test that I didn't commit, I traced the mirage of all 999 deserts with a pointer. Every gong rang, and the box never ran out. That earned three stars in 474, two in 521 and one in 4.
