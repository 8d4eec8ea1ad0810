// The places that decided where a patch's rain went.
import ../land/readings { is_lake }
import ../rules/drainage { Drainage }
import ../rules/grid { Cell }
import ../rules/patch { Patch }

pub data Places {
  outlet: Cell,
  outflow: Size,       // How many cells' rain first leaves the patch from the outlet.
  pass: Cell?,         // This is none if the patch doesn't reach the divide.
  spill_point: Cell?,  // This is none if the patch has no lake.
}

pub fn Places.new(drainage: Drainage, patch: Patch) -> Places {
  members = Set.of(patch.cells)
  exits = patch.cells.map(cell => exit_from(drainage, members, cell))
  outlet = commonest(exits) else panic("a patch has cells")
  lake_cells = patch.cells.filter(cell => is_lake(drainage, cell))
  Places {
    outlet,
    outflow: exits.count(cell => cell == outlet),
    pass: pass_of(drainage, patch),
    spill_point: commonest(lake_cells.map(cell => first_dry_cell(drainage, cell))),
  }
}

// Each place that the patch has, with its name.
pub fn Places.named(self) -> List<(Text, Cell)> {
  var named: List<(Text, Cell)> = [("Outlet", @outlet)]
  if @pass is some(cell) { named.push(("Pass", cell)) }
  if @spill_point is some(cell) { named.push(("Spill point", cell)) }
  named
}

// The last cell that a drop is on before it first leaves the patch. It may come back in later.
fn exit_from(drainage: Drainage, members: Set<Cell>, start: Cell) -> Cell {
  route = drainage.route(start)
  outside = route.find_where(cell => not members.has(cell)) else panic("no patch has sea in it")
  route[outside - 1]
}

// A lake's shallow margin still has water over it, though it's shown as land.
fn first_dry_cell(drainage: Drainage, start: Cell) -> Cell {
  drainage.route(start).first_where(cell => drainage.depth(cell) == 0)
    else panic("the sea has no lake on it")
}

// Cells are numbered from the north-west, so here and below a tie goes to the lowest.
fn commonest(cells: [Cell]) -> Cell? {
  var counts = Map<Cell, Int>()
  for cell in cells { counts.get_or_insert(cell, 0) += 1 }
  counts.keys().min_by(cell => (-counts[cell], cell))
}

fn pass_of(drainage: Drainage, patch: Patch) -> Cell? {
  var crossings = List<Cell>()
  for cell in patch.cells {
    for other in drainage.terrain.grid.neighbors(cell) {
      if drainage.terrain.is_land(other) and drainage.sea_of(other) != patch.sea {
        crossings.push(higher(drainage, cell, other))
      }
    }
  }

  crossings.min_by(cell => (drainage.flows[cell].level, cell))
}

fn higher(drainage: Drainage, a: Cell, b: Cell) -> Cell {
  rise = drainage.flows[b].level - drainage.flows[a].level
  if rise == 0 { min(a, b) } else if rise > 0 { b } else { a }
}
