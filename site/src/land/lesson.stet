// What the debrief says about the patches.
import ../rules/patch { Patch }
import ./journey { Journey, sea_name }

// Only as many patches are listed as there are letters.
pub table Letter | text: Str {
  a | "A"
  b | "B"
  c | "C"
  d | "D"
  e | "E"
}

pub data Entry { key letter: Letter, patch: Patch }

pub fn entries(largest_first: [Patch]) -> List<Entry> {
  Letter.all.filter_map(letter => Entry { letter, patch: try largest_first.get(Int(letter)) })
}

pub fn Entry.summary(self) -> Text {
  "{@patch.cells.size.with_noun("cell")} ran to the {sea_name(@patch.sea)}"
}

// Names the test drops whose routes touch the patch, wherever they fell.
pub fn Entry.warning(self, test_drops: [Journey]) -> Text? {
  members = Set.of(@patch.cells)
  var numbers = List<Text>()
  for i, drop in test_drops {
    if drop.waypoints.any(waypoint => members.has(waypoint.cell)) { numbers.push("{i + 1}") }
  }

  last = try numbers.pop()
  if numbers.is_empty() { return "Drop {last} showed this" }
  "Drops {numbers.join(", ")} and {last} showed this"
}

// Counts the patches that have no letter.
pub fn others(largest_first: [Patch]) -> Text? {
  if largest_first.size <= Letter.all.size { return none }
  rest = largest_first[Letter.all.size..]
  cells = rest.sum(patch => patch.cells.size).with_noun("cell")
  "{rest.size.with_noun("other patch has", "other patches have")} {cells}."
}
