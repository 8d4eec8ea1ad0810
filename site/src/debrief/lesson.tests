import ../rules/flood { drain }
import ../rules/sketch { sketch }

// The rain on the first four cells of land runs west, each by way of those before it.
fn slope() -> Drainage { drain(sketch(["W 10000 20000 30000 90000 85000 80000 E"])) }

fn entry_for(cells: [Cell]) -> Entry { entries(slope(), [Patch { sea: :west, cells }])[0] }

fn warning_after(drops: [Cell]) -> Text? {
  entry_for([2]).warning(drops.map(cell => Journey(slope(), cell)))
}

test "a drop is named if it falls on the patch or runs through it, and not for landing beside it" {
  expect warning_after([]) is none and warning_after([1, 6]) is none
  expect warning_after([1, 2]) == "Drop 2 showed this"
  expect warning_after([4, 1, 3, 6, 2]) == "Drops 1, 3 and 5 showed this"
}

test "a patch of one cell is spoken of in the singular" {
  entry = entry_for([2])
  expect entry.summary() == "1 cell ran to the Western Sea"
  expect Lesson(slope(), entry).explanation(slope())[0]
    == "Its outlet is at 20 m. The rain from its one cell leaves there, for the Western Sea."
}
