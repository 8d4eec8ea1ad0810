import ../land/atlas { MapId, sheet }
import ../land/landscape { landscape }
import ../rules/flood { drain }
import ../rules/guess
import ../rules/patch { Level, patches, small_world }
import ../rules/point { Point }
import ../rules/sketch { sketch }
import ../rules/terrain { Sea }

fn at(column: Int, row: Int) -> Cell { row * 160 + column }

// The places of the largest patches that a line down column 80 leaves.
fn down_column_80(id: MapId) -> List<Places> {
  drainage = landscape(id)
  sides = guess.sides(sheet, [Point { x: 80 * 16, y: 0 }])
  patches(drainage, sides).map(patch => Places(drainage, patch))
}

test "the places on Sierra no. 1" {
  expect down_column_80(MapId { country: :sierra, number: 1 })[..2] == [
    Places { outlet: at(80, 40), outflow: 527, pass: at(86, 61), spill_point: none },
    Places { outlet: at(79, 100), outflow: 403, pass: at(62, 99), spill_point: none },
  ]
}

test "the places on Lakeland no. 1" {
  expect down_column_80(MapId { country: :lakeland, number: 1 })[..2] == [
    Places { outlet: at(80, 36), outflow: 797, pass: at(104, 49), spill_point: at(85, 30) },
    Places { outlet: at(79, 90), outflow: 259, pass: at(78, 78), spill_point: at(100, 87) },
  ]
}

test "a lake spills beyond its shallow margin, and a pond alone has no spill point" {
  drainage = drain(sketch(["W 20000 18000 1000 90000 50000 E"]))
  expect Places(drainage, Patch { sea: :west, cells: [3] }).spill_point == 1
  expect Places(drainage, Patch { sea: :west, cells: [2] }).spill_point is none
}

test "the pass can be on either side of the divide, and needs land on both" {
  drainage = drain(sketch(["W 10 50 60 5 E"]))
  expect Places(drainage, Patch { sea: :west, cells: [2] }).pass == 3
  expect Places(drainage, Patch { sea: :east, cells: [3] }).pass == 3
  expect Places(drainage, Patch { sea: :west, cells: [1] }).pass is none
  expect Places(drain(sketch(["W 5 E"])), Patch { sea: :west, cells: [1] }).pass is none
}

// Tries the cells from the north-west, and keeps the first that gets the most votes.
fn elected(votes: [Cell]) -> Cell? {
  var best: Cell? = none, most = 0
  for cell in 0..40 {
    count = votes.count(vote => vote == cell)
    if count > most { (best, most) = (cell, count) }
  }

  best
}

test "the places agree with a slow model" (levels: [Level; 40], sides: [Sea; 40]) {
  drainage = small_world(levels)
  (flows, ground) = (drainage.flows, drainage.terrain.heights)
  for patch in patches(drainage, sides) {
    var exits = List<Cell>(), spills = List<Cell>(), highers = List<Cell>()
    for start in patch.cells {
      var cell = start
      while patch.cells.has(flows[cell].next) { cell = flows[cell].next }
      exits.push(cell)

      cell = start
      while flows[cell].level > ground[cell] { cell = flows[cell].next }
      if flows[start].level > ground[start] + 5000 { spills.push(cell) }

      for other in 0..40 {
        is_beside = (start % 8 - other % 8).abs() <= 1 and (start / 8 - other / 8).abs() <= 1
        if is_beside and other % 8 is 1..=6 and flows[other].sea != flows[start].sea {
          highers.push([start, other].sorted_by(it => (-flows[it].level, it / 8, it % 8))[0])
        }
      }
    }

    places = Places(drainage, patch)
    expect places.outlet == elected(exits) and places.spill_point == elected(spills)
    expect places.outflow == exits.count(exit => exit == places.outlet)
    expect places.pass == highers.sorted_by(it => (flows[it].level, it / 8, it % 8)).first()
  }
}
