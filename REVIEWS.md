# Reviews

## 2027-01-08, at 0764dcf

I played the built page in Chromium, at window sizes from a phone's to 1920 by 1080, and found three
bugs. All of them need a line's link and a second tab or page.

These held up:

- On 24 random maps and lines, each sent by link and passed on again, the points, scores, outlets,
  passes and spill points matched a model that I wrote apart. So did the lakes' levels.
- On 22,644 maps, built natively, nothing panicked, and tracing the true divide got every cell right.
- Links that were cut or had text added, the same link twice, Undo, Back, redrawing while zoomed, a
  refused or missing clipboard, full storage, and a double click on "Try again".

Below, both of these are links on Sierra 1, and "column 80" is a drag from 80, 0.5 to 80, 119.5.

    Ann's, which scores 13,706:
    /?country=sierra&map=1#line=UAAIAFAB4B1kAeATZAOgG1ADoBNQBSAXQQUgDkEHeCU.fe5b497f
    Bob's, which scores 12,852:
    /?country=sierra&map=1#line=WgAIAFoDwDs8A8AdPAd4Ow.d2f84d75

### Bugs

**1. A link's tab says "This line came from the link" of someone else's line, and scores that.**

- *Input:* open Ann's link in a tab that's behind, and three seconds later Bob's in another, as a
  teacher would with lines that were handed in. Go to Ann's tab, and call the storm.
- *Right:* Ann's line and 13,706, since a line has to arrive as it was sent and get the same score.
  Tabs do share their rounds, so if her line has been replaced, the tab should say that, and not
  that this is the link's line.
- *Seen:* as Ann's tab is shown, it says "This line came from the link." It has Bob's line, Undo is
  disabled, and the storm scores 12,852. Nothing warns of it. Likewise, open Ann's link behind, draw
  column 80 in the tab in front, and go to hers: it has the same notice, and scores 12,900.

**2. Links to different maps that are opened together lose their lines.**

- *Input:* share a line on each of Sierra 2 to 6. In another browser, open the five links at once,
  each in a tab of its own, as "Open all" does with bookmarks.
- *Right:* each map has its line. README.md said that playing one map never alters another's round.
- *Seen:* in three runs of three, two or three of the five lines were gone. Each such tab says "This
  line came from the link." over a map with no line. Undo is disabled, and the line has left the
  address, so a reload can't bring it back. With the links 50 ms apart, one run of two lost a line.
  At 200 ms or more, none did.

**3. After Back, the storm can count one line while the score is for another.**

- *Input:* at `/`, draw column 80 and call the storm. While it's raining, open Ann's link in the same
  tab, call the storm, and skip to the score. Go Back, and let the storm run out.
- *Right:* a storm's count ends at the score, which for the line that's now on the map is 13,706.
- *Seen:* the old storm carries on, and ends at 12,900 "In the sea you chose" and 1,347 "In the other
  sea". The score then shows 13,706. It happened in three runs of three. Nothing is lost.

### For the owner to decide

README.md allows each of these, but they could hurt a user. I saw them all.

- **A second link loses my own line for good.** Draw column 80, and open Ann's link and then Bob's,
  each in a new tab. Undo goes back only as far as Ann's line, and no tab has mine.
- **Opening a link counts as playing its map.** After links to 30 other maps, my round on Sierra 1
  was forgotten, without a word.
- **A link's line can be of any size.** A zigzag of 3,000 corners from coast to coast (480,000
  points) can't be saved. Nor can the next map that's played in that tab, though the page says so.
  One of 3,000 random corners (198,000 points) is saved, but each move of the pencil on it takes
  half a second.
- **A link that's cut off just after its `#` says nothing.** It shows whatever line I had on that
  map, which I could take for the sender's.
- **A turned contour figure can take up more height than a summit's label,** though its type is
  smaller. In the ticket's case 8, the box of "500" is 18 pixels high, and that of "3,020" is 12.
