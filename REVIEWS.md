# Reviews

## 2027-01-08, at bd36ba5

One small bug, in the keys. I found no lost tiles, wrong timing, wrong stars or panic.

### Bug: `[` and `]` do nothing on a Mac keyboard that types them with Option

- **Input.** In desert 1, drag from (94, 291) to (294, 291). Then type `[` as a German Mac keyboard does, with Option+5. I had no Mac, so I told Chromium that it was on one, and sent it that key: `key` "[", `code` "Digit5", with Alt held.
- **Right answer.** The circle moves back from (274, 291) to (256, 291), as it does for a plain `[`. "How to play" lists that key, and README.md says that the keys "can play the whole game".
- **What it did.** The circle stayed put. `]` is typed with Option there too, and no other key circles a tile to fork from. So that player can't fork by keyboard, and can't follow a desert's solution. A `[` sent with AltGr alone worked.

### For the owner to decide

README.md gives both of these rules, so they aren't bugs.

1. **Should a flicked wave stop at a used crossing?** The ticket says that the tiles follow "through to their gongs", and SPEC.md that the later wave stops. The page follows SPEC.md. In `?desert=1#AAAsGAABLBgAAiwYAAMsGAAELBgABSwYAAYsGAABGAYACCEIAAkoDwAKLBgACyghAAwhKAANGCoADhgqAA8YKgAQGCo`, a flick ends at 15, 3, 162, and nothing can topple the last three. The coach then speaks only of the bend, though the crossing stopped them.
2. **Should a crossing in the sharp bend itself be an exception?** In `?desert=1#AAAsGAABLBgAAiwYAAMsGAAELBgABSwYAAYsGAABJg4ACCoWAAkqGAAKLBgACxguAAwYKgANGCo`, a flick ends at 15, 0, 165. Both lines have fallen on both sides of their crossing, though the help says "A crossing works once". Stars aren't affected.

You've already settled two other gaps, which behave as README.md says. A link that's cut between two tiles opens as a shorter run. And the wave that's ahead where two lines meet can lose: it did at 58 of 497 contested crossings in random tangles, with a lead of 41 ms at most.

### What I tried

On the built page, in Chromium:

- The ticket's links, pushed and flicked to their ends. F twice, during a run, with Ctrl, with Caps Lock and from the timeline. I counted the sounds that a push and a flick start, but didn't listen.
- About 2,100 random steps in two tabs: drags with each tool, keys in the middle of a drag, links, Keep, Undo, Redo and reloads, with some 250 pushes and 600 flicks. The counts, the picture and the save always agreed. Each push matched its forecast, and no flick changed a run's stars.
- A tab that was frozen, or restored by Back, after another had saved. Both caught up. Full storage gave a notice.
- Damaged, padded and 500 KB links, bad desert numbers, keys inside the picker and the help, and letting go outside the desert.
- Opening all 999 deserts, none of which took over 0.3 s, and pulling in a tangle of 148 tiles. Seven screens from 320 to 1,366 pixels wide, none of which scrolled sideways.

On the rules, in tests that I didn't commit:

- About 10,000 pulls of 6 units, in 25 solutions and on wavy lines. Fewer than 1 in 100 was refused, and none moved a time by over 150 ms. Pulls smoothed every corner that I tried, from 60° to 150°.
- 400 tangles that were forked, picked up, pulled, saved and flicked to their ends, and 9,000 presses on sand, on rocks and past the edge.

### Slips that the proofs let through

The code is right in each of these places. But in a scratch copy with these changes, `stet prove` still proved all 111 claims. I didn't run the tests on them.

- `as_fork: as_fork or step > 0` in `stand_chain`. A pull then moves the rest of its line onto a new one, with a new age.
- `.line >=` in place of `.line ==` in `is_between`, which the claims share with the code. A newer line's tiles then count as part of the stretch.
- `return 75` for the first tile in `arrival`, which makes every gong late.
- Dividing the answer of `stalled_since` by 600, which can flick a later stall first.
