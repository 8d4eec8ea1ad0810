import ../rules/point { Point }

fn sierra(number: atlas.MapNumber) -> MapId { MapId { country: :sierra, number } }

test "each map has its own round, and the one that was changed longest ago is forgotten" {
  var journal = Journal {}
  for number in 1..=30 {
    journal.change(sierra(number), it => it.redraw([Point { x: number, y: 0 }]))
  }

  journal.change(sierra(1), it => it.call_storm())
  journal.change(MapId { country: :lakeland, number: 1 }, it => it.redraw([]))
  expect journal.round_on(sierra(1)).is_over
  expect journal.round_on(sierra(2)) == Round()
  expect journal.round_on(sierra(3)).line == [Point { x: 3, y: 0 }]
}

test "a saved round that breaks the rules isn't read" {
  expect json.try_decode<Round>(`{"line":[],"test_drops":[1,2,3,4,5],"is_over":false}`) is not none
  expect json.try_decode<Round>(`{"line":[],"test_drops":[1,2,3,4,5,6],"is_over":false}`) is none
  expect json.try_decode<Round>(`{"line":[],"test_drops":[],"is_over":true}`) is none
}

type Play = (u8, Bool)

// A play that's `is_tied` was made at the same moment as the one before, so it has the same turn.
test "removing what's outdated changes no round, whatever other tabs have saved unseen" (
  plays: List<Play>,
  unseen: List<(u8, u8)>,
) {
  var seen = List.filled_by(30, i => numbered(i, i))
  for (number, is_tied) in plays {
    seen.push(numbered(number, seen[seen.size - 1].turn + if is_tied { 0 } else { 1 }))
  }

  others = unseen.map(((number, turn)) => numbered(number, turn))
  kept = seen.filter(change => not change.is_outdated_by(seen))
  expect Journal.replayed(kept + others) == Journal.replayed(seen + others)
}

fn numbered(number: Int, turn: Int) -> Change {
  Change { map: sierra(number % 36 + 1), round: Round(), turn }
}
