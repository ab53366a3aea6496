# Dominoes Across the Dunes

A puzzle in HTML and SVG. Draw branching lines of dominoes over sand dunes, so that one push rings every gong on the beat that it shows. There are 999 seeded deserts, with three to five gongs and a limited box of tiles.

It's written in Stet, whose pages are experimental. It has been tried only in Chromium.

    stet run --watch    # serves it at http://127.0.0.1:8080, with Node 22.15 or later
    stet test           # runs the tests, some of them in Chromium
    stet prove          # proves the claims
    stet release        # writes the site to site/dist

## How to play

- **Drag from any tile** to carry its line on, or to fork it. Drag back along a line to pick it up.
- **Press a gong, or bare sand,** to lead an unfinished line there, which is one whose last tile strikes no gong. It's the one whose last tile is circled, or else the newest. After a push, the first press on bare sand only stands the tiles up.
- **Watch the forecasts.** While you draw, each gong that you could go straight to shows when it would ring. Wander until that's its beat, and then press the gong.
- **Reshape** a line to mend a miss or a sharp bend. Choose that tool and drag a tile, and the line follows like a string. With any tool, comma and period pull the circled tile 6 units to the line's left and right.
- **Push.** Until you do, the table forecasts each gong, and the push gives exactly those times. Only a push earns stars. The run plays to a drum, and shows each gong's timing. Drag along the beats to wind it back.
- **Flick** a line that stalled at a sharp bend, with that button or F, to watch the rest of it fall.
- You get a star if every gong rings, two if all are within a quarter of a beat, and three if all are within a tenth. "Show me a way" lays a mirage of one solution on the sand.
- The browser keeps each desert's tiles and best stars, and the share button copies a link to your run. "How to play" lists the keys, which can play the whole game.
- Keys go by the character typed, so some need a Latin layout.
- A gong's number goes on or forks from the circled tile to that gong. If that tile strikes a gong, it leads the newest unfinished line.
- Holding P or F is one push, stop or flick, and the other keys repeat. `[` and `]` work however they're typed, as with Option or AltGr, but Cmd with either stays the browser's. No key acts on the desert from inside the help or the desert picker's popup.
- On an upright screen of 360 by 640 or more, the desert, Push, Flick and a borrowed run's notice show whole without scrolling. The desert always leaves room for that notice, so it doesn't move. The notice of a failed save goes over the top bar there.

## Reshaping

- Dragging a tile pulls its **stretch**, which runs each way to a **pin**: the first tile, a tile where a fork leaves, the line's last tile, or the tenth tile away, whichever comes first. The pins are marked, and stay put. The first three kinds can't be pulled, and the page says so. A press on bare sand changes no tiles.
- The tiles between the pins stand along a smooth curve through the pointer, at about the usual spacing, and come from the box or go back to it. They fit by the usual rules, and can make or remove crossings. Every other tile stays where it stood, on its own line, and lines keep their order of age.
- A sharp bend in the stretch is smoothed away, and none is made at a pin or in a fork that leaves one. A last tile still strikes its gong, and no other pin starts striking one.
- Where no shape fits, the stretch keeps the last one that did, and the page says why: too few tiles, too tight, or no room. Letting go keeps what's shown.
- While you pull, each gong whose result would change shows its forecast on the desert, or that it would fall silent.
- A whole drag, or one key, is one step of Undo, and is saved or stays borrowed like any other change. Escape or an interrupted touch drops a drag, and letting go where you pressed changes nothing. Reshaping after a push stands the tiles up.
- A short pull keeps the way that the stretch wandered, so it changes the timing only a little. That fades out over 120 units, and a stretch with a sharp bend gets a fresh curve at once.
- A pointer within 3 units of where it was pressed hasn't pulled, on a phone too, where that's under 2 pixels. A press circles its tile, ready for the keys.
- After a key, the circle moves to the stretch's own nearest tile, so it never hops onto a line that's being crossed. The key's pins and forecasts stay until you do something else.
- A bare desert has nothing to reshape, so a drag from its first tile changes to Draw, as it does from Pick up.

## Flicking

- A **stalled tile** stands just beyond a sharp bend, and the tile before it has fallen. When a run has ended with one, there's a "Flick" button by Push, and F does the same. At any other moment there's no button, and F does nothing.
- A flick topples one stalled tile: the one whose tile before it fell first, and then the one on the older line. It falls at the moment when the run ended, even if you've wound on past that. The tiles that it leads to follow at the usual pace, and another sharp bend can be flicked in turn.
- It's the same run carrying on, with its counts and sounds, and nothing that happened before changes. It ends a beat after its new last fall, and all of it can be wound back and forth. If that's more than 13 beats, only some of them are numbered. A push alone numbers all its beats, however long it is.
- A silent gong that rings this way shows its beat, and "Flicked". It still counts as silent, so a run has exactly the stars that its push earned.
- Whatever stands the tiles up forgets the flicks, and so does "Push again". Forecasts ignore them, and so do the beats marked on the sand. A flick isn't saved, put in a link or made a step of Undo, and it works in a borrowed run too.
- A flicked wave stops at a crossing that an earlier wave has passed, and gets the usual red cross. If a crossing is in the sharp bend itself, just before the stalled tile, the flick starts beyond it. So that tile falls all the same, and the crossing stays open to the other line.

## A run from a link

- A link's run is **borrowed**, even if it's the same as yours. You can change it, push it and copy a link to it, but it isn't saved and earns no stars. A notice by the Push button says so, and warns you if keeping it would replace tiles of your own.
- "Keep this run" makes the tiles on the sand yours, and saves them. "Back to my tiles" puts yours back on the sand. Each stands the tiles up, and is one step of Undo. Undoing "Keep this run" puts your earlier tiles back in the save, and the run is borrowed again.
- If you have tiles of your own in that desert, beyond the first, the run stays borrowed however much you change it, even by Clear. If you haven't, your first change keeps it.
- A run that you've kept earns stars from its next push, changed or not.
- A reload, or leaving the desert and coming back, shows your own tiles.
- Links have no checksum, so one that's cut between two tiles opens as a shorter run.

## When a save fails

- If the browser has no room, the tab holds on to what it couldn't save: tiles and stars in any desert, the sound setting and the last desert visited. It tries all of them again at its next change, or at the notice's "Try again". Closing or reloading the tab first loses them.
- Each try that fails leaves one notice showing, even if an earlier one was dismissed. It goes once everything is saved.
- A late save keeps what other tabs have saved meanwhile. If one saved tiles in a desert where this tab had unsaved ones, this tab takes up the saved tiles. Best stars never go down. For the sound and the last desert, the tab that saves last wins.

## Where the brief was open

- The push is beat 0, and a beat is 600 ms. That's eight tiles on level sand. Going down gives back at most a third of what the same climb costs.
- A bend is sharp if a tile is turned more than 40° from the one before. A drag's first five tiles are steered to stay within that, so no fork can leave the inside of a very tight curve.
- A wave reaches a crossing when it would strike the first tile beyond it, so one that's ahead by less than a tile where the lines meet can lose. Lines that go the same way along exactly the same stretch cross there. A line can cross itself, but a third line can't use a crossing.
- A line keeps its age when it's carried on later. If picking up tiles leaves a fork as the only way on from a line, it becomes part of that line. If it leaves several, each keeps its own age, and the line that they leave no longer counts as unfinished, since any tile from there would be another fork.
- A line ends at its gong, and a gong rings only for the first line to strike it. A last tile that falls over another line onto its gong makes no crossing, so both waves go on.
- The first tile comes out of the box too, and can't be picked up.
- A tile that fits is accepted, however many lines there are.
- An interrupted touch drops its whole drag, as Escape does, and Redo can't bring it back.
- If a saved tile won't stand, the desert opens without it and those that it leads to, and says so. A link with such a tile is refused. A save that can't be read at all opens bare, with no notice.
- When one tab changes a desert, any other that has it open takes up those tiles, and forgets its steps of Undo. A borrowed run stays on the sand, and "Back to my tiles" gives the newer ones.

## The rules, and how they're checked

The table says how much of each rule is **proved**. The proofs all stop at the same three places, where tests take over:

- **Measuring:** distances, directions, climbs, which sand is clear, whether two lines cross, and whether a tile lands on a gong.
- **The page:** turning a press, a key or a link into a move, and what's then shown, heard and saved. That includes keeping the lines' ages in a save or a link.
- **Finishing:** working out a run is proved to end. That other calls do, and that none panics, is only tested.

| Rule | What else is only tested | In site/src/rules |
|-|-|-|
| Tiles standing, fallen and boxed add up to the starting count at every moment, and none of the three is negative. The fallen are those whose time has come. | | layout.stet, tally.stet |
| A tile is accepted exactly when it fits, however many lines there are. The box must have one, and it must stand on clear sand, apart from the others, within reach of a tile that strikes no gong. It may cross one line, between two tiles where nothing else crosses. | | layout.stet |
| No tile falls twice in a run, flicked or not, and a fallen tile stays down for the rest of it. | | wave.stet, flick.stet, tally.stet |
| When two waves reach a crossing, pushed or flicked, the earlier passes and the later stops. A tie goes to the line that was begun first. Each wave is timed at the first tile beyond the crossing. A last fall onto a gong makes no crossing, and a tile that's flicked just beyond one falls regardless. | | laws.stet, wave.stet, flick.stet |
| A line keeps its age when it's carried on, and a fork is newer than every line before it. | Telling that a tile is the end of a line. | layout.stet |
| A press on a gong or on bare sand starts from the circled tile if that ends an unfinished line, and otherwise from the newest such line. A gong's key starts from the circled tile, unless that strikes a gong and some line is unfinished. Then it starts from the newest. | Telling that a tile ends an unfinished line, and which tile a press is on. Laying the tiles from there. | stroke.stet |
| Picking up takes a tile and all that it leads to, but never the first. The rest stay where they were. Lines keep their order of age, except that a fork left as the only way on joins its parent. | | layout.stet |
| Reshaping swaps the tiles between two pins, and the box gives or takes the difference. Every other tile stays where it stood, on its own line, and lines keep their order of age. | That tiles keep their lines, and lines their ages. Finding the pins and the tiles between them. Finding a curve that fits, or the reason why none does. | splice.stet |
| A push topples the first tile on beat 0. Each other tile falls only after the one before it, and never round a bend of over 40°. Away from a crossing, nothing else stops a wave. | That the first tile falls on beat 0. | laws.stet, wave.stet |
| A wave's time from one tile to the next depends on the distance and the climb. The steeper the climb, the slower the wave. Going down gives back at most a third of what the same climb costs. | | laws.stet, pace.stet |
| A gong rings for the first tile that falls on it, and is silent if none does. A line ends at its gong. | | score.stet, desert.stet, layout.stet |
| A run gets a star exactly when every gong rings without a flick, two when all are within a quarter of a beat, and three within a tenth. | Keeping a desert's best. | score.stet |
| A flick topples one stalled tile, a beat after the last fall. It takes the one that stalled first, and then the one on the older line. Its wave goes on by the usual rules, and nothing that happened before changes. With no flicks, a run is just its push. | Telling which tiles are stalled, and since when. That Flick is offered only at a run's end, that each press makes one flick, and that flicks are forgotten. | flick.stet, wave.stet, score.stet |
| However often it's flicked, a run has exactly its push's stars. A gong that the push rang keeps its timing, and any other that rings is marked as flicked. | That saves, links, Undo and forecasts leave flicks out. | flick.stet |
| Opening a link sets your own tiles aside. If you have more than the first, no change to the borrowed run touches them. Keeping the run makes it yours, and giving it back restores your tiles. No stars are saved while a run is borrowed. | That your save holds your own tiles, also through Undo, Redo and other tabs. That only the two buttons keep a run or give it back. That a push from before you kept a run earns nothing. | draft.stet, ../state/saves.stet |
| What a tab saves has all of its unsaved tiles and stars. It keeps the tiles that it last read in every other desert, and lowers no stars. Unsaved tiles give way only to tiles that were since saved in their own desert, and unsaved stars only to as many or more. | That the save is read just before it's written, that a failed save is tried again, and the notice. A browser has no lock on its storage, so two tabs that save within a few milliseconds can still lose a change. | ledger.stet |

Two things are **checked on every call**:

- A pull is refused unless every tile fits, it makes no sharp bend, and no tile that stays gains or loses a gong. It's proved that no pull gets past that check.
- Picking up stands the remaining tiles again, and panics if one doesn't fit. No test has made that happen.

These are **only tested**:

- Each of the 999 deserts has a three-star solution that fits its box.
- All 999 stay as they were published: the start, the box, the gongs, the rocks, and the height of the sand at 99 places.
- How a drag becomes tiles, the forecasts, and whether a miss is called early or late.
- That a pulled stretch is smooth, evenly spaced and passes through the pointer. It tries up to eight curves, and shifts tiles a little off each, so it can refuse a pull for which some stranger shape would fit.
- That standing tiles have sand between them in every direction, and that a forecast's label hides no tile.
- A save or a link reads back as the same layout, one from the first version still plays, a link that breaks the rules is refused, and a damaged save keeps its other tiles.
- What the page draws and does, including interrupted drags, two tabs, full storage and a phone's screen.

The list of sounds in a run is tested, but nobody has listened to them.

## The code

In site/src, rules/ has the game, with no vars or views. drawing/ works out the shapes of dunes and tiles, sound/ makes the sounds, state/ has the vars, and views/ has the markup.

In rules/, a pull (pull.stet) finds its pins (stretch.stet), plans curves (curve.stet) and threads tiles along one (passage.stet). Those only propose, and the proved splice.stet makes the change.

Saves and links name a desert by its number, so a change to how deserts are made (rules/puzzle.stet, rules/dunes.stet) would spoil them. Fingerprints in rules/puzzle.tests guard against that.

The page uses Stet's look, data table, undo, icons, dialog, popover, shortcuts, toasts and tooltips. It leaves out extra/zoomable, which pans by dragging and by the arrow keys, since both of those lay tiles here. On a phone, the desert is turned upright instead. A borrowed run's notice isn't a toast, since that could be dismissed, or cover the desert.
