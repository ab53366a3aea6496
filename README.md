# Dominoes Across the Dunes

This is a puzzle for anyone who has set up dominoes. You draw branching lines of them over sand dunes, so that one push rings every gong on the beat that it shows. There are 999 seeded deserts, each with three to five gongs and a limited box of tiles.

It's a page of HTML and SVG, written in Stet, whose pages are experimental. It has been tried only in Chromium.

## A first run

With Stet and Node 22.15 or later, start the page from this folder:

    stet run --watch

Open http://127.0.0.1:8080/?desert=1, where one tile stands on a round stone. If you've played there before, press Clear. Then:

1. Press `9`, and a line runs to gong 9.
2. Press `[` 15 times to move the circle back along that line, and then `6` to fork from there to gong 6.
3. Press `]` to take the circle round to the first tile, and then `4` to fork to gong 4.
4. Press `P` to push. All 78 tiles fall, and you earn one star with these timings:

| Gong | Rang on | Timing |
|-|-|-|
| 4 | 2.96 | Early |
| 6 | 5.64 | Early |
| 9 | 6.69 | Early |

For more stars, the lines have to take longer. Choose Reshape, and drag a tile sideways until its gong's forecast meets the beat. You can also draw by dragging from any tile. "Show me a way" lays a mirage of one solution on the sand, and "How to play" lists the keys.

## What is proved, and what is only tested

The brief's rules are **proved** for every layout, after a push and any number of flicks:

- The tiles standing, fallen and boxed add up to the starting count at every moment, and no count is negative. The fallen are those whose time has come.
- No tile falls twice, and a fallen tile stays down for the rest of its run.
- When two waves reach a crossing, the earlier passes and the later stops. A tie goes to the older line.
- A wave goes from one tile to the next, in a time that depends on the distance and the climb. The steeper the climb, the slower it goes, and going down gives back at most a third of what the same climb costs.
- No wave takes a sharp bend, where a tile is turned more than 40° from the one before. Away from a crossing, nothing else stops a wave.

These parts of [the other rules](#the-other-rules) are proved too:

- **Tiles and lines.** It's proved which tiles fit, which ones picking up takes, and how lines get and keep their ages. Telling that a tile ends a line is only tested.
- **Drawing.** It's proved which line a press or a gong's key leads. Telling that a line is unfinished, finding the tile under a press and laying the tiles are only tested.
- **Reshaping.** It's proved that the box gives or takes the difference, and that the other tiles stay where they stood. That they keep their lines and ages is only tested, and so is finding the pins, the stretch and a curve, or the reason why none fits.
- **Gongs and stars.** It's proved when each gong rings, and how many stars that earns. That the first tile falls on beat 0, whether a miss is called early or late, and keeping a desert's best are only tested.
- **Flicking.** It's proved which stalled tile falls and when, that nothing earlier changes, which gongs count as flicked, and that the stars are the push's. Telling which tiles are stalled and since when is only tested.
- **Borrowed runs.** It's proved that your own tiles are set aside until you keep the run or give it back, and that no stars are saved meanwhile. That only the two buttons do those, that the save holds your own tiles, and that a push from before keeping earns nothing are only tested.
- **Saves.** It's proved how a tab's unsaved tiles and stars are merged with the save that it last read. Reading that just before writing, trying again and the notice are only tested.

Two things are **checked on every call**. A pull is refused if a tile doesn't fit, it makes a sharp bend, or a tile that stays gains or loses a gong, and it's proved that no pull gets past that check. Picking up stands the remaining tiles again, and panics if one doesn't fit, which no test has made happen.

All the rest is **only tested**, including:

- The measurements that the proofs rely on: distances, directions, climbs, clear sand, whether two lines cross, and whether a tile lands on a gong.
- All that the page does to turn a press, a key or a link into a move, and what it then shows, forecasts and saves. The list of a run's sounds is tested, but nobody has listened to them.
- That a save or a link reads back as the same layout, with its lines' ages, and that one from the first version still plays.
- That each desert has a three-star solution that fits its box, and stays as it was published.
- That no call panics, and that calls end. Only working out a run is proved to end.

## The other rules

### Tiles and lines

- The first tile comes out of the box too, and can't be picked up.
- A tile fits if the box has one, and it stands on clear sand, apart from the others, within reach of a tile that strikes no gong. It may cross one line, which can be its own, where nothing else crosses. There's no limit on the number of lines.
- Lines that go the same way along exactly the same stretch cross there. A last tile that falls over another line onto its gong makes no crossing, so both waves go on.
- A wave reaches a crossing when it would strike the first tile beyond it, so one that's ahead by less than a tile where the lines meet can lose.
- A line keeps its age when it's carried on, and a fork is newer than every line before it.
- Picking up takes a tile and all that it leads to, and the rest stay where they were. A fork that's left as the only way on from a line becomes part of that line. If several are left, each keeps its own age.

### Drawing

- Dragging from a tile carries its line on or forks it, and dragging back along a line picks it up. A drag's first five tiles are steered round gentle bends, so no fork can leave the inside of a very tight curve.
- A line is unfinished if its last tile strikes no gong. One that stops where several forks leave it doesn't count, since any tile from there would be another fork.
- A press on a gong or on bare sand leads an unfinished line there: the one whose last tile is circled, or else the newest. After a push, the first press on bare sand only stands the tiles up.
- A gong's number goes on or forks from the circled tile to that gong. If that tile strikes a gong, the key leads the newest unfinished line.
- In a bare desert, a drag from the first tile changes any tool to Draw.
- A whole drag, or one key, is one step of Undo, which goes back 200 steps. Escape or an interrupted touch drops a drag, and Redo can't bring it back.

### Reshaping

- With Reshape, dragging a tile pulls its **stretch**, which runs each way to a marked **pin**. That's the first tile, a tile where a fork leaves, the line's last tile, or the tenth tile away, whichever comes first. The first three kinds can't be pulled, and the page says so.
- The tiles between the pins stand along a smooth curve through the pointer, at about the usual spacing. They come from the box or go back to it, and can make or remove crossings. No sharp bend is left among them, and none is made at a pin or in a fork that leaves one. Every other tile stays where it stood, on its own line, and lines keep their order of age.
- A short pull keeps the way that the stretch wandered, so it changes the timing only a little. That fades out over 120 units, and a stretch with a sharp bend gets a fresh curve at once.
- Where no shape fits, the stretch keeps the last one that did, and the page says why: too few tiles, too tight, or no room. Letting go keeps what's shown. Only eight curves are tried, so a pull can be refused though some stranger shape would fit.
- A press circles its tile, and one on bare sand changes no tiles. A pointer within 3 units of where it was pressed hasn't pulled, so letting go there changes nothing. On a phone, that's under 2 pixels.
- With any tool, comma and period pull the circled tile 6 units to the line's left and right. The circle then moves to the stretch's own nearest tile, and the pins and forecasts stay until you do something else.
- A pull after a push stands the tiles up.

### Gongs and stars

- The push is beat 0, and a beat is 600 ms, or eight tiles on level sand. A run plays to a drum, and ends a beat after its last fall. Dragging along the beats winds it back and forth.
- A line ends at its gong. A gong rings for the first tile that falls on it, and is silent if none does.
- Only a push earns stars: one if every gong rings, two if all are within a quarter of a beat, and three if all are within a tenth.
- Until you push, the table forecasts each gong, and the push gives exactly those times. While you draw, each gong that you could go straight to shows when it would ring. While you pull, each gong whose result would change shows its forecast, or that it would fall silent.

### Flicking

- A **stalled tile** stands just beyond a sharp bend, and the tile before it has fallen. Flick, or F, is offered only when a run has ended with one.
- A flick topples one stalled tile: the one whose tile before it fell first, and then the one on the older line. It falls at the moment when the run ended, even if you've wound on past that.
- It's the same run carrying on, with its counts and sounds, and nothing that happened before changes. The tiles beyond follow at the usual pace, and another sharp bend can be flicked in turn.
- A flicked wave stops at a crossing that an earlier wave has passed, and gets the red cross. If a crossing is in the sharp bend itself, the flick starts beyond it, so that tile falls all the same and the crossing stays open to the other line.
- A gong that only a flick rings shows its beat, and "Flicked". It counts as silent, so a run has exactly the stars that its push earned.
- Whatever stands the tiles up forgets the flicks, and so does "Push again". Forecasts, the beats marked on the sand, saves, links and Undo all leave them out.
- A flicked run of more than 13 beats numbers only some of them. A push alone numbers them all, however long it is.

### Links and borrowed runs

- The share button copies a link to the run on the sand. A link with a tile that won't stand is refused. Links have no checksum, so one that's cut between two tiles opens as a shorter run.
- A link's run is **borrowed**, even if it's the same as yours. You can change, push, flick and share it, but it isn't saved and earns no stars. A notice by Push says so, and warns you if keeping it would replace tiles of your own.
- "Keep this run" saves the tiles on the sand as yours, and they earn stars from their next push. "Back to my tiles" puts yours back on the sand. Each stands the tiles up, and is one step of Undo. Undoing "Keep this run" puts your earlier tiles back in the save, and the run is borrowed again.
- If you have tiles of your own in that desert, beyond the first, the run stays borrowed however much you change it, even by Clear. If you haven't, your first change keeps it.
- A reload, or leaving the desert and coming back, shows your own tiles.

### Saves and other tabs

- The browser keeps each desert's tiles and best stars, the sound setting and the last desert visited.
- If it has no room, the tab holds on to what it couldn't save, and tries all of it again at its next change or at "Try again". Closing or reloading the tab first loses that. Each try that fails leaves one notice showing, even if an earlier one was dismissed, and it goes once everything is saved.
- A save keeps what other tabs have saved in other deserts, and best stars never go down. For the sound and the last desert, the tab that saves last wins. A browser has no lock on its storage, so two tabs that save within a few milliseconds can still lose a change.
- When one tab saves tiles in a desert, they replace any other tab's tiles there, even unsaved ones. A tab that has that desert open forgets its steps of Undo. A borrowed run stays on the sand, and "Back to my tiles" gives the newer ones.
- If a saved tile won't stand, the desert opens without it and those that it leads to, and says so. A save that can't be read at all opens bare, with no notice.

### Keys and screens

- The keys can play the whole game, though none acts on the desert from inside the help or the desert picker's popup.
- Keys go by the character typed, so some need a Latin layout. `[` and `]` work however they're typed, as with Option or AltGr, but Cmd with either is the browser's.
- Holding P or F is one push, stop or flick. The other keys repeat, so a held gong key leads each unfinished line to that gong in turn.
- On an upright screen, whether a phone's or a tablet's, the desert is turned upright and the top bar has two rows. The notice of a failed save goes over that bar.
- If such a screen is 360 by 640 or more, the desert, Push, Flick and a borrowed run's notice show whole without scrolling. The desert always leaves room for that notice, so it doesn't move.
- Standing tiles are drawn with sand between them, and a forecast's label hides no tile.

## The code

    stet test       # runs the tests, some of them in Chromium
    stet prove      # proves the claims
    stet release    # writes the site to site/dist

It's all in site/src:

- **rules/** has the game and its claims, with no vars or views. The brief's rules are in laws.stet, apart from the counts in tally.stet and the slopes in pace.stet. A pull (pull.stet) only proposes tiles, and the proved splice.stet makes the change.
- **state/** has the vars. A new move goes in moves.stet, and hands its change to game.stet, which sees to Undo and the save.
- **views/** has the markup, **drawing/** works out the shapes of dunes and tiles, and **sound/** makes the sounds.
- The page tests share the steps in player.tests and the links in runs.tests. app.tests plays the first run above.

Saves and links name a desert by its number, so a change to how deserts are made (rules/puzzle.stet, rules/dunes.stet) would spoil them. To guard against that, rules/puzzle.tests has fingerprints of every desert's start, box, gongs and rocks, and of the sand's height at 99 places.

The page uses Stet's look, data table, undo, icons, dialog, popover, shortcuts, toasts and tooltips. It leaves out extra/zoomable, which pans by dragging and by the arrow keys, since both of those lay tiles here. A borrowed run's notice isn't a toast, since that could be dismissed, or cover the desert.
