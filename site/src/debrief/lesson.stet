// What the debrief says about the patches.
import ../labels/labels { heart_of }
import ../land/journey { Journey }
import ../land/readings { altitude, is_lake, sea_name }
import ../rules/drainage { Drainage }
import ../rules/grid { Cell }
import ../rules/patch { Patch }
import ../rules/point { Point, bounds }
import ../rules/terrain { Sea }
import ./places { Places }

// Only as many patches are listed as there are letters.
pub table Letter | text: Str {
  a              | "A"
  b              | "B"
  c              | "C"
  d              | "D"
  e              | "E"
}

// `heart` is where its letter goes on the map, and `bounds` are the corners of its box.
pub data Entry { key letter: Letter, patch: Patch, heart: Cell, bounds: (Point, Point) }

pub fn entries(drainage: Drainage, largest_first: [Patch]) -> List<Entry> {
  grid = drainage.terrain.grid
  Letter.all.filter_map(letter => {
    patch = try largest_first.get(Int(letter))

    // A letter would hide a small lake.
    dry_cells = patch.cells.filter(cell => not is_lake(drainage, cell))
    heart = heart_of(grid, if dry_cells.is_empty() { patch.cells } else { dry_cells })
    Entry { letter, patch, heart, bounds: bounds(grid, patch.cells) }
  })
}

pub fn Entry.summary(self) -> Text {
  "{@patch.cells.size.with_noun("cell")} ran to the {sea_name(@patch.sea)}"
}

// Names the test drops whose routes touch the patch, wherever they fell.
pub fn Entry.warning(self, test_drops: [Journey]) -> Text? {
  members = Set.of(@patch.cells)
  var numbers = List<Text>()
  for i, drop in test_drops {
    if drop.waypoints.any(waypoint => members.has(waypoint.cell)) { numbers.push("{i + 1}") }
  }

  last = try numbers.pop()
  if numbers.is_empty() { return "Drop {last} showed this" }
  "Drops {numbers.join(", ")} and {last} showed this"
}

// Counts the patches that have no letter.
pub fn others(largest_first: [Patch]) -> Text? {
  if largest_first.size <= Letter.all.size { return none }
  rest = largest_first[Letter.all.size..]
  cells = rest.sum(patch => patch.cells.size).with_noun("cell")
  "{rest.size.with_noun("other patch has", "other patches have")} {cells}."
}

// An entry that's been chosen, with what decided it.
pub data Lesson { letter: Letter, patch: Patch, places: Places, outlet_journey: Journey }

pub fn Lesson.new(drainage: Drainage, entry: Entry) -> Lesson {
  places = Places(drainage, entry.patch)
  outlet_journey = Journey(drainage, places.outlet)
  Lesson { letter: entry.letter, patch: entry.patch, places, outlet_journey }
}

pub fn Lesson.title(self) -> Text { "Why {@letter.text} ran {@patch.sea.name}" }

// A short paragraph for each place.
pub fn Lesson.explanation(self, drainage: Drainage) -> List<Text> {
  [some(@about_outlet(drainage)), @about_pass(drainage), @about_spill_point(drainage)].filter_map(
    paragraph => paragraph
  )
}

fn Lesson.about_outlet(self, drainage: Drainage) -> Text {
  size = @patch.cells.size
  share = if size == 1 {
    "its one cell"
  } else {
    "{@places.outflow.with_commas()} of its {size.with_commas()} cells"
  }

  "Its outlet is at {altitude(drainage, @places.outlet)}. The rain from {share} leaves there, for "
    + "the {sea_name(@patch.sea)}."
}

fn Lesson.about_pass(self, drainage: Drainage) -> Text {
  pass = @places.pass else return "It doesn't reach the divide, so it has no pass."
  other_sea = if @patch.sea == :west { Sea.east } else { :west }
  moral = if drainage.flows[pass].level < drainage.flows[@places.outlet].level {
    "That's below the outlet, but rain just takes the steepest way down from where it is."
  } else {
    "Beyond it, rain runs {other_sea.name}."
  }

  "Its pass, the lowest way over the true divide, is at {altitude(drainage, pass)}. {moral}"
}

fn Lesson.about_spill_point(self, drainage: Drainage) -> Text? {
  spill_point = try @places.spill_point
  aside = if @patch.cells.has(spill_point) { "" } else { ", outside the patch" }
  "Its spill point, where its lake water overflows, is at {altitude(drainage, spill_point)}{aside}."
}
