const phone = Area { x: 0, y: 0, width: 296, height: 222 }

test "a label stays where it is if there's room, and otherwise steps aside" {
  label = centered(100, 100, 20, 20)
  expect placed(label, phone, [], []) == label
  expect placed(label, phone, [centered(100, 100, 8, 8)], []) == centered(118, 100, 20, 20)
  expect placed(label, phone, [], [centered(110, 100, 24, 8)]) == centered(82, 100, 20, 20)
}

type Across = Int where 0 <= it <= 296
type Down = Int where 0 <= it <= 222
type Nudge = Int where -12 <= it <= 12

fn are_all_clear(spots: [(Int, Int)]) -> Bool {
  var taken: List<Area> = spots.map(((x, y)) => centered(x, y, 10, 10))
  for i, width in [100, 88, 130] {
    label = placed(centered(spots[i].0, spots[i].1, width, 18), phone, taken, [])
    if label.overlap(phone) < width * 18 or covered(label, taken) > 0 { return false }
    taken.push(label)
  }

  true
}

test "three places that are close together get labels that are in the frame and cover nothing" (
  x: Across,
  y: Down,
  nudges: [(Nudge, Nudge); 3],
) {
  expect are_all_clear(nudges.map(((across, down)) => (x + across, y + down)))
}

test "so do three in a corner" {
  expect are_all_clear([(0, 0), (0, 0), (0, -5)]) and are_all_clear([(-3, 3), (1, 0), (0, -3)])
}
