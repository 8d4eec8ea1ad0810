import ./flood { drain }
import ./grid { Grid }
import ./sketch { sketch }
import ./terrain { Height, Terrain }

// The ridge is between the third and fourth columns of land.
const ridge = ["W 1 2 9 8 2 1 E", "W 1 2 9 8 2 1 E", "W 1 2 9 8 2 1 E"]

// Takes the claims as a letter for each cell, and gives each patch's sea and cells.
fn found(claims: Str) -> List<(Sea, List<Cell>)> {
  sides = claims.replace(" ", "").bytes.map(letter => if letter == 'W' { Sea.west } else { :east })
  patches(drain(sketch(ridge)), sides).map(patch => (patch.sea, patch.cells.sorted()))
}

test "a perfect line leaves no patch, whatever it claims of the seas" {
  expect found("EWWWEEEW EWWWEEEW EWWWEEEW") == []
}

test "cells are joined by corners, but not across the divide" {
  expect found("WWEWEEEE WWWEWEEE WWWWEEEE") == [(:west, [2, 11]), (:east, [12])]
}

test "the largest patch is first, and a tie goes to the north and then the west" {
  expect found("WWWEEEWE WEWWEEEE WWWWWWEE")
    == [(:east, [20, 21]), (:west, [3]), (:east, [6]), (:west, [9])]
}

// Six columns of land between the seas, with so few heights that ties and lakes are common.
pub type Level = Int where 1 <= it <= 4

pub fn small_world(levels: [Level; 40]) -> Drainage {
  seas = List.filled_by(40, cell => match cell % 8 {
    0 => some(Sea.west)
    7 => some(Sea.east)
    else => none
  })

  heights: List<Height> =
    List.filled_by(40, cell => if seas[cell] is none { 4000 * levels[cell] } else { -1000 })
  drain(Terrain { grid: Grid { columns: 8, rows: 5 }, heights, seas })
}

test "patches agree with a slow model" (levels: [Level; 40], sides: [Sea; 40]) {
  drainage = small_world(levels)
  wrong = List<Cell>
    .filled_by(40, cell => cell)
    .filter(cell => cell % 8 is 1..=6 and sides[cell] != drainage.flows[cell].sea)

  // Each cell takes the lowest name among its neighbors, until none can change.
  var names = List.filled_by(40, cell => cell)
  for _ in wrong {
    for a in wrong {
      for b in wrong {
        are_neighbors = (a % 8 - b % 8).abs() <= 1 and (a / 8 - b / 8).abs() <= 1
        if are_neighbors and sides[a] == sides[b] { names[a] = min(names[a], names[b]) }
      }
    }
  }

  wanted = wrong
    .filter(cell => names[cell] == cell)
    .map(name => wrong.filter(cell => names[cell] == name))
    .sorted_by(cells => (-cells.size, cells[0] / 8, cells[0] % 8))
  expect patches(drainage, sides).map(patch => patch.cells.sorted()) == wanted
}
