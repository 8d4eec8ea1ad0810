import ../land/atlas { MapId }
import ../land/landscape { landscape }
import ../rules/drainage { Drainage }

// Each drop falls at tick 0, 1 or 2.
fn storm_on(drainage: Drainage) -> Storm {
  count = sheet.cell_count()
  Storm(drainage, List.filled(count, Sea.west), List.filled_by(count, cell => cell % 3))
}

fn center(cell: Cell) -> Vec2<F64> {
  Vec2 { x: F64(cell % 160 * 16 + 8), y: F64(cell / 160 * 16 + 8) }
}

// A place on the curve with which a test drop's route is drawn through its `step`th cell.
// page_tests/drops/spending.tests checks that the page draws those very curves.
fn on_curve(route: [Cell], step: Int, share: F64) -> Vec2<F64> {
  turn = center(route[step])
  from = (center(route[max(step - 1, 0)]) + turn) * 0.5
  to = (turn + center(route[step + 1])) * 0.5
  rest = 1.0 - share
  from * (rest * rest) + turn * (2.0 * rest * share) + to * (share * share)
}

fn distance(a: Vec2<F64>, b: Vec2<F64>) -> F64 { (a.x - b.x).hypot(a.y - b.y) }

test "a drop is drawn beside its test drop's route, from when it falls until it drifts out to sea" {
  drainage = landscape(MapId { country: :lakeland, number: 1 })
  var storm = storm_on(drainage)
  watched = List.filled_by(storm.drops.size / 97, i => i * 97)
  routes = watched.map(index => drainage.route(storm.drops[index].origin))
  longest = routes.map(route => route.size).max() else 0
  for tick in 0..longest + 2 + drift_ticks {
    for i, route in routes {
      step = tick - route[0] % 3
      scatter = scatters[route[0] * 97 % scatters.size]
      (shore, mouth) = (center(route[route.size - 2]), center(route[route.size - 1]))
      for phase in [0.0, 0.3, 0.9] {
        drawn = place_of(storm, storm.drops[watched[i]], phase)
        expect (drawn is not none) == (0 <= step < route.size - 1 + drift_ticks)
        place = drawn else continue
        if step < route.size - 1 {
          expect distance(place, on_curve(route, step, phase) + scatter) < 0.001
        } else if step == route.size - 1 and phase == 0.0 {
          expect distance(place, (shore + mouth) * 0.5 + scatter) < 0.001
        } else {
          expect distance(place, mouth) < 10.0 * 16.0
        }
      }
    }

    storm.advance()
  }

  expect storm.drops.size > 12_000 and longest > 50
}

test "a drop keeps within half a cell of its route" {
  expect scatters.all(scatter => scatter.x.hypot(scatter.y) < 8.0)
}
