# Reviews

Of the bugs below, only the first review's third is still open: after Back, the storm can count one
line while the score is for another. The rest are fixed. What was left for the owner to decide is as
it was, except that a line that's too large to save no longer stops the next map from being saved.

## 2027-01-08, at 0764dcf

I played the built page in Chromium, at window sizes from a phone's to 1920 by 1080, and found three
bugs. All of them need a line's link and a second tab or page.

These held up:

- On 24 random maps and lines, each sent by link and passed on again, the points, scores, outlets,
  passes and spill points matched a model that I wrote apart. So did the lakes' levels.
- On 22,644 maps, built natively, nothing panicked, and tracing the true divide got every cell right.
- Links that were cut or had text added, the same link twice, Undo, Back, redrawing while zoomed, a
  refused or missing clipboard, full storage, and a double click on "Try again".

Below, both of these are links on Sierra 1, and "column 80" is a drag from 80, 0.5 to 80, 119.5.

    Ann's, which scores 13,706:
    /?country=sierra&map=1#line=UAAIAFAB4B1kAeATZAOgG1ADoBNQBSAXQQUgDkEHeCU.fe5b497f
    Bob's, which scores 12,852:
    /?country=sierra&map=1#line=WgAIAFoDwDs8A8AdPAd4Ow.d2f84d75

### Bugs

**1. A link's tab says "This line came from the link" of someone else's line, and scores that.**

- *Input:* open Ann's link in a tab that's behind, and three seconds later Bob's in another, as a
  teacher would with lines that were handed in. Go to Ann's tab, and call the storm.
- *Right:* Ann's line and 13,706, since a line has to arrive as it was sent and get the same score.
  Tabs do share their rounds, so if her line has been replaced, the tab should say that, and not
  that this is the link's line.
- *Seen:* as Ann's tab is shown, it says "This line came from the link." It has Bob's line, Undo is
  disabled, and the storm scores 12,852. Nothing warns of it. Likewise, open Ann's link behind, draw
  column 80 in the tab in front, and go to hers: it has the same notice, and scores 12,900.

**2. Links to different maps that are opened together lose their lines.**

- *Input:* share a line on each of Sierra 2 to 6. In another browser, open the five links at once,
  each in a tab of its own, as "Open all" does with bookmarks.
- *Right:* each map has its line. README.md said that playing one map never alters another's round.
- *Seen:* in three runs of three, two or three of the five lines were gone. Each such tab says "This
  line came from the link." over a map with no line. Undo is disabled, and the line has left the
  address, so a reload can't bring it back. With the links 50 ms apart, one run of two lost a line.
  At 200 ms or more, none did.

**3. After Back, the storm can count one line while the score is for another.**

- *Input:* at `/`, draw column 80 and call the storm. While it's raining, open Ann's link in the same
  tab, call the storm, and skip to the score. Go Back, and let the storm run out.
- *Right:* a storm's count ends at the score, which for the line that's now on the map is 13,706.
- *Seen:* the old storm carries on, and ends at 12,900 "In the sea you chose" and 1,347 "In the other
  sea". The score then shows 13,706. It happened in three runs of three. Nothing is lost.

### For the owner to decide

README.md allows each of these, but they could hurt a user. I saw them all.

- **A second link loses my own line for good.** Draw column 80, and open Ann's link and then Bob's,
  each in a new tab. Undo goes back only as far as Ann's line, and no tab has mine.
- **Opening a link counts as playing its map.** After links to 30 other maps, my round on Sierra 1
  was forgotten, without a word.
- **A link's line can be of any size.** A zigzag of 3,000 corners from coast to coast (480,000
  points) can't be saved. Nor can the next map that's played in that tab, though the page says so.
  One of 3,000 random corners (198,000 points) is saved, but each move of the pencil on it takes
  half a second.
- **A link that's cut off just after its `#` says nothing.** It shows whatever line I had on that
  map, which I could take for the sender's.
- **A turned contour figure can take up more height than a summit's label,** though its type is
  smaller. In the ticket's case 8, the box of "500" is 18 pixels high, and that of "3,020" is 12.

## 2027-01-09, at a42f635

The last review looked at links and tabs, so I looked at drawing, the layout and the browser's own
failures, on the built page in Chromium. I found three more bugs. The last review's are still open,
since no code has changed.

These held up:

- About 10,000 random steps by the mouse, up to three fingers, the keys and the buttons, on random
  maps. Nothing panicked, and a plain drag always worked afterward.
- On 180 maps, tracing the true divide in pieces with an unsteady hand, and redrawing stretches of
  it, kept within six cells of what was drawn. That was on a copy of the pencil's rules in Python.
- Replay and Skip over and over, 40 quick presses of "New map", blocked storage, a drag that ends off
  the map, Undo's key behind the help, and a link with `%3D` or an extra query in it.

The map is Sierra 1 and the window is 1280 by 800, unless it says otherwise.

### Bugs

**1. A stroke southward from a first tap closes into a loop, and is scored as one.**

- *Input:* on a blank map, click 80, 0.5. Without moving the mouse, drag from there through 80, 30;
  100, 30; 100, 58; 80, 58; 80, 82; 65, 82; 65, 110. Call the storm.
- *Right:* the line as it was dragged, with its ring at 65, 110, and 13,706. The hint says "Carry on
  from a ring, by dragging or tapping", and the same drag without the click does just that.
- *Seen:* the line gains a straight leg from 65, 110 back to 80, 0.5, which nobody drew. Its ring is
  at the top, its dashes run down all of column 80, and it scores 12,992.
- *By the keys,* it takes no steady hand. On the map, press Up, Enter and D. With Shift, press Down
  six times, Right four and Down six, and then press D. That's a loop too, and scores 12,864.
  Without the Enter it's the path that was drawn, and scores 12,224.
- It also happens from a first tap at 80, 60. It doesn't if the drag starts a fifth of a cell from
  the tap, or goes north.

**2. If the browser resets its graphics, the mountains vanish and the line is drawn in the wrong
place.**

- *Input:* open the page with canvases drawn by the GPU, and have Chromium restart its GPU process,
  as it does after a driver's failure. I ran it with `--use-gl=angle --use-angle=swiftshader
  --enable-unsafe-swiftshader --ignore-gpu-blocklist --enable-gpu-rasterization`, and sent DevTools'
  `Browser.crashGpuProcess`. The canvases all report `contextrestored`. Then drag down column 80.
- *Right:* the map is back, with the line where it was dragged, or the page says to reload.
- *Seen:* the relief is blank under its labels. The line shows down column 128, and the tints are
  1.6 times too large, so most of the east is blue. The storm scores it as column 80, at 12,900.
  There's no message. A reload mends it, and nothing is lost.

**3. On a large phone that's on its side, the chosen patch's places can be off the screen.**

- *Input:* on Highlands 3, drag down column 80 and call the storm. In a touch window of 915 by 412,
  choose B in the list.
- *Right:* the map and the explanation are both in sight, with the patch and its places, as
  README.md says, and as they are at 844 by 390.
- *Seen:* the map's last 53 pixels are below the window, and with them the foot of the patch, its
  letter and "Outlet 1,565 m". The explanation names an outlet that can't be seen. On five of eight
  rounds, some entry had a place's label wholly out of sight. The map is cut off at 932 by 430 and
  874 by 352 too.
- In the same window, scroll to the map's foot and tap a patch's letter. The map jumps 98 pixels
  down, though README.md says that a tap doesn't move it.

### For the owner to decide

I saw all of these.

- **A map's link with a full stop after it opens another map, without a word.**
  `?country=lakeland&map=4821.` opens Lakeland 1, and `?country=Lakeland&map=7` opens Sierra 7. A
  test wants this, but a class could play the wrong map.
- **A second piece of line can erase part of the first.** Drag through 80, 0.5; 80, 40; 50, 45, and
  then from 80, 70 to 80, 119.5, to fill the gap later. The last 25 cells of the first piece go,
  though the second came nowhere near them. Undo brings them back.
- **Some strokes on a finished line do nothing, and the hint doesn't say why.** On column 80, circle
  a basin from 80, 50 back to the same spot, or drag through 78, 1; 70, 10; 60, 10; 55, 1.
- **A double tap spends two test drops,** except for the fifth. At 390 by 700, two taps that were
  four pixels and an eighth of a second apart left three.
- **"Try again" can move under the finger that chose an entry.** At 820 by 1106, with column 80
  scored, scroll just to A and tap its right half. A second later, tap the same spot to clear the
  choice. That starts a new round, and the score and the test drops are gone.
- **Pointing at the map pushes the explanation out of the window.** With column 80 scored, choose A
  in the list, and move the mouse onto the map. The explanation's last 46 pixels are cut off.
- **Looking at a round doesn't keep it.** Finish Sierra 1, play 29 other maps, go back to read its
  debrief, and play one more. Sierra 1 is forgotten, though README.md says that it's the map that
  was "left longest" that goes.
