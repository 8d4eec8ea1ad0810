// The patches of land that a line misplaced.
import ./drainage { Drainage }
import ./grid { Cell }
import ./guess { score }
import ./terrain { Sea }

// `sea` is the one that it drains to. The first cell is its northernmost, and then its westernmost.
pub data Patch { sea: Sea, cells: List<Cell> } where cells.size > 0

// The largest comes first. Cells are numbered from the north-west, so a tie goes to the lowest.
pub fn patches(drainage: Drainage, sides: [Sea]) -> List<Patch> {
  require sides.size == drainage.flows.size

  // Every misplaced cell is in exactly one patch, and no other cell is in any.
  claim every cell: Cell {
    result.sum(patch => patch.cells.count(it => it == cell))
      == Int(is_misplaced(drainage, sides, cell))
  }

  claim result.sum(patch => patch.cells.size) + score(drainage, sides)
    == drainage.terrain.land_count()
  claim every patch in result { is_joined(drainage, patch.sea, patch.cells) }
  claim every patch in result { is_whole(drainage, sides, patch) }
  claim every i in 1..result.size { result[i - 1].cells.size >= result[i].cells.size }

  var is_left = List.filled_by(sides.size, cell => {
    drainage.terrain.is_land(cell) and sides[cell] != drainage.sea_of(cell)
  })

  var found = List<Patch>()
  for first in 0..sides.size {
    invariant is_left.size == sides.size and every cell in 0..first { not is_left[cell] }
    invariant every cell: Cell {
      found.sum(patch => patch.cells.count(it => it == cell)) + Int(is_left.get(cell) == true)
        == Int(is_misplaced(drainage, sides, cell))
    }

    invariant found.sum(patch => patch.cells.size)
        + is_left.count(it => it)
        + score(drainage, sides)
      == drainage.terrain.land_count()

    if is_left[first] { found.push(gather(drainage, sides, first, edit is_left)) }
  }

  found.sort_by(patch => -patch.cells.size)
  found
}

// Spreads from one cell to all that are joined to it, and crosses them off.
fn gather(drainage: Drainage, sides: [Sea], first: Cell, edit is_left: [Bool]) -> Patch {
  proved require is_left.size == sides.size == drainage.flows.size
  proved require first < is_left.size and is_left[first]
  proved require is_left_in_whole_patches(drainage, sides, is_left)
  claim not is_left[first] and is_moved(old is_left, is_left, result.cells)
  claim is_joined(drainage, result.sea, result.cells) and is_whole(drainage, sides, result)
  claim is_left_in_whole_patches(drainage, sides, is_left)

  sea = drainage.sea_of(first)
  var cells: List<Cell> = [first], done = 0
  is_left[first] = false
  while done < cells.size {
    invariant 0 <= done <= cells.size and cells.size > 0 and not is_left[first]
    invariant is_moved(old is_left, is_left, cells) and is_joined(drainage, sea, cells)
    invariant every i in 0..done { is_spread_from(drainage, is_left, cells[i]) }

    cell = cells[done]
    neighbors = drainage.terrain.grid.neighbors(cell)
    for at, other in neighbors {
      invariant done < cells.size and cells[done] == cell and not is_left[first]
      invariant is_moved(old is_left, is_left, cells) and is_joined(drainage, sea, cells)
      invariant every i in 0..done { is_spread_from(drainage, is_left, cells[i]) }
      invariant every i in 0..at {
        not is_left[neighbors[i]] or drainage.sea_of(neighbors[i]) != sea
      }

      if is_left[other] and drainage.sea_of(other) == sea {
        is_left[other] = false
        cells.push(other)
      }
    }

    done += 1
  }

  prove every cell in 0..is_left.size {
    cells.has(cell) == ((old is_left)[cell] and not is_left[cell])
  } by {
    crossed_off(old is_left, is_left, cells, cell)
  }

  prove every cell in 0..is_left.size { not is_left[cell] or (old is_left)[cell] }
  prove every cell in cells { is_spread_from(drainage, is_left, cell) }
  Patch { sea, cells }
}

spec fn is_misplaced(drainage: Drainage, sides: [Sea], cell: Cell) -> Bool {
  drainage.terrain.is_land(cell) and sides[cell] != drainage.sea_of(cell)
}

// Each cell drains to the sea, and is joined to the first by way of those before it.
spec fn is_joined(drainage: Drainage, sea: Sea, cells: [Cell]) -> Bool {
  every cell in cells { cell < drainage.flows.size and drainage.sea_of(cell) == sea }
    and every i in 1..cells.size {
      any earlier in 0..i { drainage.terrain.grid.touches(cells[earlier], cells[i]) }
    }
}

// No misplaced cell that touches the patch, and drains to its sea, is left out.
spec fn is_whole(drainage: Drainage, sides: [Sea], patch: Patch) -> Bool {
  every cell in patch.cells {
    every other in 0..sides.size {
      if drainage.terrain.grid.touches(cell, other)
          and is_misplaced(drainage, sides, other)
          and drainage.sea_of(other) == patch.sea {
        patch.cells.has(other)
      }
    }
  }
}

// `cells` has just those that have been crossed off, once each.
spec fn is_moved(before: [Bool], after: [Bool], cells: [Cell]) -> Bool {
  before.size == after.size
    and cells.size + after.count(it => it) == before.count(it => it)
    and every cell: Cell {
      cells.count(it => it == cell) + Int(after.get(cell) == true) == Int(before.get(cell) == true)
    }
}

proof fn crossed_off(before: [Bool], after: [Bool], cells: [Cell], cell: Cell) {
  require is_moved(before, after, cells) and cell < after.size
  claim cells.has(cell) == (before[cell] and not after[cell])
}

spec fn is_spread_from(drainage: Drainage, is_left: [Bool], cell: Cell) -> Bool {
  every other in 0..is_left.size {
    if drainage.terrain.grid.touches(cell, other)
        and drainage.sea_of(other) == drainage.sea_of(cell) {
      not is_left[other]
    }
  }
}

// A cell that's left is misplaced, and the neighbors that belong with it are left too.
spec fn is_left_in_whole_patches(drainage: Drainage, sides: [Sea], is_left: [Bool]) -> Bool {
  every cell in 0..is_left.size { not is_left[cell] or is_misplaced(drainage, sides, cell) }
    and every cell in 0..is_left.size {
      every other in 0..is_left.size {
        if is_left[cell]
            and drainage.terrain.grid.touches(cell, other)
            and is_misplaced(drainage, sides, other)
            and drainage.sea_of(other) == drainage.sea_of(cell) {
          is_left[other]
        }
      }
    }
}
