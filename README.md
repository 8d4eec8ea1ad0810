# Trace the Great Divide

A game of map reading. You get a shaded mountain map with a sea on either side, and trace the
divide: the line from which rain drains in opposite directions. Then a storm checks your work.

    stet run --watch    # serves it at http://127.0.0.1:8080
    stet release        # writes the site to site/dist

It's written in Stet, whose web pages are experimental. It has only been tried in Chromium.

## How to play

1. **Trace the divide** by dragging or tapping from the top of the map to the bottom. To change a
   stretch, draw it again. A line that stops short runs straight on to the edge.
2. **Spend up to five test drops** on doubtful valleys. Each shows its route to the sea.
3. **Call the storm.** A drop falls on each of some 14,000 cells, in the color of your guess. The
   wrong ones are larger, and run into the other sea. Afterward the map shows the true divide and
   your mistakes, and you can point anywhere to follow its rain.

Sierra maps are gentle, Highlands are tricky and Lakeland is hard. A map's address can be shared.
The browser remembers your rounds on the last 30 maps, so a reload doesn't refund a drop, though
"Try again" does. You can zoom, and play by keyboard: "How to tell" lists the keys.

## The rules

Rain moves to the steepest of a cell's eight neighbors, and can't leave by the map's top or bottom.
A cell is on the side of the line where its center is. The brief left both of those open.

These are **proved** for every terrain and line, in site/src/rules:

- **Every land cell drains to exactly one sea.** Its route goes from neighbor to neighbor, and ends
  in the sea that the cell is scored against. Working out the drainage always ends too.
- **Hollows spill at their lowest edge.** Any walk from a cell to either sea crosses ground at least
  as high as the highest that the cell's rain crosses.
- **Test drops and the storm follow the same routes.** The storm has one drop for each land cell.
  Once a drop has fallen, each tick takes it one step along the route that a test drop would take.
- **The score is the exact number of land cells on the correct side.** When every drop has reached
  a sea, the storm's own count equals it. The score and the mistakes add up to all the land, and
  the share is only 100% if there are no mistakes.
- A round has at most five test drops. None is spent on the sea or on a cell that's been tested, and
  after the storm the round's line can't be redrawn.
- Land that's west of every point of the line is claimed for the west, and likewise for the east.

The proofs are about calls that return, and don't rule out a panic. These are **only tested**:

- That rain takes the steepest way down, and that a generated map has a fair share for each sea.
- Which side a cell is on where the line winds past it, and how strokes join the line. On six maps,
  a test traces the true divide and gets every cell right.
- All that the page shows and does: the drawings, the figures, the gestures, the keys and saving.
  The page tests play in Chromium, and read back text and pixels.

The checks are `stet prove --thorough` and `stet test --thorough --scripts`.

## The code

| In site/src | |
|-|-|
| rules/ | The drainage, the line, the score, the round and the storm. Start with drainage.stet |
| land/ | Making a landscape from its number, measuring it, and the saved rounds |
| paint/ | The canvases: the relief, the player's marks, the rain and the answer |
| state/ | The page's vars, and what the pointer and the keys do to them |
| views/ | The markup and its styles. The lettering and single routes are SVG over the canvases |

It uses Stet's look, icons, dialog, toasts, shortcuts, undo and gestures, and extra/zoomable's rules
and buttons. It leaves out the `Zoomable` view, in which a drag moves the picture, since here a drag
has to draw. It has no tooltips, since the buttons have words, apart from Undo, Redo and Clear in a
narrow window.
