# Trace the Great Divide

This is a game of map reading, for hikers and geography students. You get a shaded mountain map with
a sea on either side, and you trace the divide, which is the line from which rain drains in opposite
directions. Then a storm checks your work.

It's a web page with no server, and it's written in Stet, whose web pages are experimental. It has
only been tried in Chromium.

## Run it

You need Stet, and Node 22.15 or later. Run this command in the project's folder:

    stet run --watch

Then open http://127.0.0.1:8080. To publish the game, run `stet release`, which writes the site to
site/dist.

## Play a round

1. **Trace the divide** by dragging or tapping from the top of the map to the bottom. To change a
   stretch, draw it again.
2. **Spend up to five test drops** on doubtful valleys. Each shows its route to the sea.
3. **Call the storm.** The map is a grid of cells, and a drop falls on each cell of land, in the
   color of your guess. The wrong ones are larger, and run into the other sea. Your score is the
   number of cells on the correct side.
4. **Read the debrief.** It lists the largest patches of land that you misplaced, and you can choose
   one to see what decided it. The map now shows the true divide and your mistakes, and you can
   point anywhere to follow its rain.

Sierra maps are gentle, Highlands are tricky and Lakeland is hard. You can zoom, and you can play by
keyboard, with the keys that "How to tell" lists.

### An example

While `stet run --watch` is running, open this address. It has the map Sierra 1 with a line on it.

    http://127.0.0.1:8080/?country=sierra&map=1#line=UAAIAFAB4B1kAeATZAOgG1ADoBNQBSAXQQUgDkEHeCU.fe5b497f

The map is 160 cells wide and 120 high. The line runs through these places, each of which is a
column and a row, counted from the top left:

    (80, 0.5) (80, 30) (100, 30) (100, 58) (80, 58) (80, 82) (65, 82) (65, 119.5)

Press "Call the storm". The line scores **13,706** of 14,247 cells (96.2%), which earns the rank
"Ridge walker". Press "Try again", and redraw a stretch to beat it.

## What's proved, and what's only tested

The way that rain drains, and the score that a line gets, are proved for every terrain and every
line. The page that uses those rules is only tested. That includes which map and line it hands them,
what it draws and says, its address, and how it saves rounds and shares them between tabs.

These two commands check it all. The second needs Chromium, and takes about a quarter of an hour.

    stet prove --thorough
    stet test --thorough --scripts

### Proved

The claims are in rules/, land/ and formats/, under site/src.

- **Every land cell drains to exactly one sea.** Its route goes from neighbor to neighbor, and ends
  in the sea that the cell is scored against. Working out the routes always finishes.
- **Hollows spill at their lowest edge.** No walk from a cell to either sea can stay below the
  highest ground that the cell's rain crosses.
- **Rain takes the steepest way down.** A lake counts at its surface, and a diagonal step as 99/70
  of a straight one.
- **Test drops and the storm follow the same routes.** The storm has one drop for each land cell,
  which runs a step at a time along the route that a test drop would take. The storm is over just
  when every drop has had time to reach the sea.
- **The score is the exact number of land cells on the correct side.** Every other land cell is one
  mistake, counted under the sea that it ran to. A storm's count ends at the score of the line that
  it began with. The percentage is rounded down to a tenth, so it's only 100% with no mistakes.
- **The line is the border, however it winds.** Two cells in a row or a column are on different
  sides just when the line, with its dashes, passes between their centers an odd number of times.
  Land that's west of the whole line is claimed for the west, and likewise for the east.
- **Every misplaced cell is in exactly one patch, and no other cell is in any,** so the patches and
  the score add up to all the land. A patch drains to one sea, is joined by sides or corners, and
  takes in every misplaced neighbor that drains there too. Larger patches come first. The order of
  equal ones, and the debrief's list, are only tested.
- **Fewer mistakes never rank lower.** A line is Flawless just when it has none. Any other is Lost
  in the clouds just when it has at least as many as the straight line. Where the other ranks begin
  is only tested.
- **A line that has reached both edges still does after any stroke,** and a tap within ten cells of
  a ring always becomes an end of the line. What else a stroke does is only tested.
- **A round has at most five test drops.** None is spent on the sea or on a cell that's been tested.
- **After the storm, the line can't change until a new round starts.** "Try again" starts one with
  five drops and the same line. The one that a link starts refunds no drop.
- **A link's text holds its line exactly.** The text after the `#` is read back point for point. If
  it's cut short, it's refused as unreadable, so long as one letter of it is left. No text at all
  gives an empty line, or a point off the map. That the line then gets onto the map, and stays
  there, is only tested.
- **Changing one map's round leaves the others as they were,** except that a round is forgotten once
  30 other maps have been played since. That's proved for one change at a time. Storing the changes,
  and merging those of several tabs, are only tested.
- **Each map's name has a fixed random seed of its own.** The list of cells that erosion and the
  rivers work through has each cell once, after the one that it runs to.
- **These never panic:** working out the routes, adding a stroke, scoring, the storm's steps, and
  reading a link's text. That assumes that they're given what they `require`, such as a line that
  isn't empty. The rest could still panic, including making a landscape, the debrief and drawing.

### Checked as it runs

A saved round is checked as it's read, for at most five drops and for a line if the storm has been.
One that fails is passed over, along with any that share its key. The `require` lines and the limits
on types are checked at each use where they aren't proved.

### Only tested

- **A name always gives the same map.** Twelve maps are pinned by a hash of every cell, and the
  browser's maps are compared with the tests' by their summits, scores and pixels. If a hash
  changes, shared links and saved rounds have broken, so mend the code and not the hash.
- **A generated map has a fair share for each sea.** Which way rain goes when slopes tie is only
  tested too.
- **A stroke joins the line where it should,** and does the same by the mouse, a finger or the keys.
  That covers slips and stretches that are drawn again. On twelve maps, a test traces the true
  divide and gets every cell right. Others follow it by taps, and in pieces.
- **A patch has the right outlet, pass and spill point.** These and the order of the patches are
  compared with a slow model, on small maps that are full of ties and lakes.
- **The picture agrees with the score.** The relief shows the land that's scored, with a lake just
  where the words have one, as does a drop's profile. The tint and the marked mistakes are checked
  on a line that doubles back and crosses itself.
- **Wrong drops stand out,** large and with a white heart, while right ones are small and plain. On
  land, a storm's drop is drawn within half a cell of its test drop's curve.
- **Links that have been sent still open.** One line's text is pinned, so if that changes, mend the
  code. The tests also check that the checksum catches a damaged line or another map's.
- **Tabs that save at the same moment lose no map's round,** and rounds from older versions open.
- **All else that the page shows and does follows the rules below.** The page tests play in
  Chromium, and read back text, attributes and pixels.

## Known limits

- If you open a line's link during a storm and later go Back, the old storm can carry on, and count
  another line than the one that's scored.
- A map's link with a full stop after it, or a capital in its country, opens another map without a
  word.
- A line's link that's cut just after its `#` says nothing, and shows whatever line you had there.
- Opening two links to one map, each in a new tab, loses your own line for good. Opening links to 30
  other maps loses your whole round.
- A huge line, such as 3,000 corners from coast to coast, can't be saved, though the page says so. A
  somewhat smaller one is saved, but makes the pencil slow.
- A double tap can spend two test drops, unless the first of them is the fifth.
- "Try again" can move under a finger that has just chosen an entry, so that a second tap starts a
  new round.
- A new stroke can erase the end of an unfinished line, or a closed loop. Undo brings it back.
- Some strokes on a finished line do nothing, with no hint, such as a circle that ends where it
  began.
- Pointing at the map can push the end of a patch's explanation out of the window.

## The rules

### Rain and the line's sides

Rain moves to the steepest of a cell's eight neighbors, and can't leave by the map's top or bottom.
Water that's no deeper than 5 m isn't called a lake, and is painted as land, on the map and in a
drop's profile. Its rain still spills as a lake's does.

A cell is on the side of the line where its center is. A center that's exactly on the line goes with
the land to its west, or where the line runs east and west, to its south. Crossing the line always
changes sides, so a loop belongs to the other side from the land round it.

### Drawing

A line has reached an edge once it's within two cells of it. Until then, that end has a ring, and
runs straight on to the edge in dashes. A tap adds a leg from the nearer ring, unless it's beside
the line and over ten cells from a ring. A drag that runs back beside the line redraws that stretch.
To be a hook instead, it has to swing out by more than half as far as it goes back, so tap out a
narrower hook, or draw it without lifting. A stroke that starts on a line's only point gives the
line that it would on a blank map. A drag from edge to edge always replaces the line.

A drag that stays over ten cells from a finished line, and is shorter than its distance from it, is
a slip. It changes nothing, and the hint says to draw nearer the line. Its length is measured along
its path, and it doesn't show until it's long enough to count.

With the pencil in hand, D on the map puts it down at the crosshair, which gets a dot at its center.
The arrows then draw. D, Enter or Space lifts the pencil, with just the result of a drag along the
same path. Escape, or leaving the map, abandons that stroke. D does nothing with Test drop in hand
or after the storm, and neither D nor Enter draws during a drag.

Once a stroke has been more than 40 screen pixels from where it began, it carries on, and other
touches on the map do nothing, even after it ends, until they're lifted. Before then, a second touch
drops the stroke and starts a pinch. The same limit decides whether a click or a touch takes the
pencil from the keys. Choosing a tool, or undoing or redoing a step, abandons any stroke.

### Undo

A stroke, a link and Clear, which gives a blank map, are each one step of Undo if they change the
line. Undo is forgotten at a reload, a storm or a change of map, or if another tab changes the same
line.

### Test drops

A round has five test drops, and neither Undo nor a reload refunds one. The fifth hands back the
pencil, but a second click or tap on the same spot within half a second does nothing. The same spot
is within 20 screen pixels, or for Enter, the same cell. A drag from there draws at once. Holding
Enter down counts as one tap.

### The rank, and a new round

The rank compares your misplaced cells with those of a straight line down the middle. The first that
fits applies: Flawless for none, Master surveyor for at most a tenth as many, Mountain guide for a
quarter, Ridge walker for half, Day hiker for fewer, and otherwise Lost in the clouds.

After the storm, the line can't change until a new round starts, which hides the answer and the
score. "Try again" starts one with the same line and five fresh drops in place of the old. A line's
link starts one too, even for the same line, but keeps the drops that were spent. After a link,
Undo brings back the old line, to be scored again.

### The debrief

A patch is all the misplaced land cells that drain to one sea and are joined by sides or corners.
The five largest are lettered A to E, and one line counts the rest. An entry names each test drop
whose route has a cell in the patch. Heights are the altimeter's, compared unrounded. Every tie goes
to the northernmost cell and then the westernmost, whether it's between patches, places or the two
cells of a pair.

- **The outlet** is the patch's cell from which the most of its cells' rain first leaves it.
- **The pass** is the lowest of the higher cells of all pairs of neighbors that have one cell in the
  patch, and one on land that drains to the other sea. With no such pair, there's no pass.
- **The spill point** is the first cell with no water at all over it that the most of the patch's
  lake cells reach. It may be outside the patch. With no lake cells, there's none.

Choosing an entry explains it, fits the map to the patch and its places, and marks them. A tap or
Enter on a lettered patch, or a tap on its letter, chooses it without zooming or moving the map, and
never clears the choice. Escape, or the same entry again, clears the choice and shows the whole map.
So do Replay, "Try again" in any tab, a reload and a change of map. Nothing of the debrief shows
before the score does, or during a replay.

### How the map looks

A drop's route, pin, badge and profile are blue for the west, and orange for the east. A misplaced
lake stays blue, with pink dots. The seas' names are lit during the storm. The places' labels stay
in the frame and off each other, and a letter that would bury its patch stands beside it, on a short
line. The chosen patch's outline lies just outside your line and the true divide.

At any zoom, and in the storm too, these keep their size on screen: your line with its dashes and
rings, the true divide, summits' labels, pins, drops' routes and the debrief's marks. Summits' and
places' labels are at least 10 pixels high. A contour figure's type is never taller than a summit's
label's, though a turned figure can take up more height. It keeps its size on a wide screen, and on
a small one, where it starts tiny, it grows to about 9 pixels.

If the browser resets its graphics, the map is painted again by itself, and a storm carries on.

### Phones and small windows

The page scrolls only as far as it takes to show a patch's explanation, and for an entry, the map
too. On an upright phone the explanation is under the map. On one that's on its side, the panel
moves beside the map once the score shows. In any short window, the map then shrinks to fit, and
stays still as the panel scrolls.

### Saving, and tabs

The browser remembers your rounds on 30 maps. Playing another forgets the one whose round was
changed longest ago, without a word. Opening a line's link counts as a change, and only looking
doesn't.

Tabs share their rounds. Each map's is saved under a key of its own, so tabs that play different
maps at the same moment lose nothing. If two change the same map at the same moment, one change
wins. Rounds from older versions share the key "journal" until they're played again. So does a round
that finds no room for a key of its own, and only there can one tab's save undo another map's.

### Links

"Copy link" passes on a map. "Share my line" copies the same link, with the line after `#line=`. It
holds the line exactly, finished or not, and nothing else of the round. The button is disabled while
there's no line. If that link can't be copied, a dialog shows it, to be copied by hand. A corner
takes about five characters, so a line with 300 has a link of some 1,600.

Opening the link puts its line in place of any on that map, and leaves the test drops as they are.
The line leaves the address at once, so a reload or Back doesn't bring it in again. In a tab that's
behind, a link changes nothing until the tab is first shown.

The page says that the line came from the link, and that notice goes as soon as the map shows any
other line. If another tab changes the link's line, this tab says so, once, when it's in sight and
on that map. It doesn't if the link's line is back by then, if you had changed it yourself, or after
a reload.

A line that's cut short, damaged, off the map or made for another map can't be read. The map then
opens with nothing changed, and says so. Anything else after a `#` is ignored.

## The code

| In site/src | What it has |
|-|-|
| app.stet | The page, which puts the views together |
| rules/ | The drainage, the line, the score, the patches, the round and the storm. Start with drainage.stet |
| land/ | Making a landscape from its name, and measuring it: a cell's readings, a drop's journey and the true divide |
| debrief/ | A patch's places, and the words that explain them |
| labels/ | Where the map's lettering and the debrief's labels go |
| formats/ | Saved rounds and a line's link, which old data relies on |
| state/ | The page's vars, and what the pointer and the keys do to them. game.stet has the round, pencil.stet the stroke, edits.stet Undo, and tools.stet the tool in hand |
| paint/ | The canvases: the relief, the sides' tints, the two lines, the rain and the answer |
| views/ | The markup and its styles. The lettering, single routes and the debrief's marks are SVG over the canvases |
| page_tests/ | The tests that play the page, in a folder for each subject: drawing, drops, storm, debrief, map, saving and links. They share helpers/ |

A module's own tests are beside it. test/graphics_reset.mjs has Chromium restart its GPU process,
which a page test can't do. Nor can a page test see a color that's set by CSS, so keep a drop's in
the markup, where it comes from `drop_color`.

The page uses Stet's look, icons, dialog, toasts, shortcuts, undo and gestures, and extra/zoomable's
rules and buttons. It leaves out the `Zoomable` view, in which a drag moves the picture, since here
a drag has to draw. It has no tooltips, since the buttons have words, apart from Undo, Redo and
Clear in a narrow window. The debrief's list is plain buttons and not widgets/tabs, which always has
one selected.
