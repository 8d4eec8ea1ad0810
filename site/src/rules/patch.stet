// The patches of land that a line misplaced.
import ./drainage { Drainage }
import ./grid { Cell }
import ./guess { score }
import ./terrain { Sea }

// `sea` is the one that it drains to. The first cell is its northernmost, and then its westernmost.
pub data Patch { sea: Sea, cells: List<Cell> } where cells.size > 0

// The largest comes first. Cells are numbered from the north-west, so a tie goes to the lowest.
pub fn patches(drainage: Drainage, sides: [Sea]) -> List<Patch> {
  require sides.size == drainage.flows.size

  // Every misplaced cell is in exactly one patch, and no other cell is in any.
  claim every cell: Cell {
    result.sum(patch => patch.cells.count(it => it == cell))
      == Int(is_misplaced(drainage, sides, cell))
  }

  claim result.sum(patch => patch.cells.size) + score(drainage, sides)
    == drainage.terrain.land_count()
  claim every patch in result { is_in_one_piece(drainage, patch) }
  claim every patch in result { is_whole(drainage, sides, patch) }
  claim every i in 1..result.size { result[i - 1].cells.size >= result[i].cells.size }

  var is_left = List.filled_by(sides.size, cell => {
    drainage.terrain.is_land(cell) and sides[cell] != drainage.sea_of(cell)
  })

  var found = List<Patch>()
  for cell in 0..sides.size {
    if is_left[cell] { found.push(gather(drainage, cell, edit is_left)) }
  }

  found.sort_by(patch => -patch.cells.size)
  found
}

// Spreads from one cell to all that are joined to it, and crosses them off.
fn gather(drainage: Drainage, first: Cell, edit is_left: [Bool]) -> Patch {
  sea = drainage.sea_of(first)
  var cells: List<Cell> = [first], done = 0
  is_left[first] = false
  while done < cells.size {
    for other in drainage.terrain.grid.neighbors(cells[done]) {
      if is_left[other] and drainage.sea_of(other) == sea {
        is_left[other] = false
        cells.push(other)
      }
    }

    done += 1
  }

  Patch { sea, cells }
}

spec fn is_misplaced(drainage: Drainage, sides: [Sea], cell: Cell) -> Bool {
  drainage.terrain.is_land(cell) and sides[cell] != drainage.sea_of(cell)
}

// Each cell drains to the patch's sea, and is joined to the first by way of those before it.
spec fn is_in_one_piece(drainage: Drainage, patch: Patch) -> Bool {
  every cell in patch.cells {
    cell < drainage.flows.size and drainage.sea_of(cell) == patch.sea
  }
    and every i in 1..patch.cells.size {
      any earlier in 0..i {
        drainage.terrain.grid.touches(patch.cells[earlier], patch.cells[i])
      }
    }
}

// No misplaced cell that touches the patch, and drains to its sea, is left out.
spec fn is_whole(drainage: Drainage, sides: [Sea], patch: Patch) -> Bool {
  every cell in patch.cells {
    every other in 0..sides.size {
      if drainage.terrain.grid.touches(cell, other)
          and is_misplaced(drainage, sides, other)
          and drainage.sea_of(other) == patch.sea {
        patch.cells.has(other)
      }
    }
  }
}
