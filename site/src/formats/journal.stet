// The rounds that the browser remembers, with the latest first.
import json { Json }
import ../land/atlas { MapId }
import ../rules/round { Round }

const most_maps = 30

// A map's round, as one change left it. Its turn is above every turn that its tab had seen, or 0 if
// it's from before there were turns.
pub data Change { map: MapId, round: Round, turn: Int = 0 }
pub Change is Json { is_saved = true }

// Once these are stored, nothing that any tab adds can bring this change back into the journal.
pub fn Change.is_outdated_by(self, stored: [Change]) -> Bool {
  played_since = Set.of(stored.filter(other => other.turn > @turn).map(other => other.map))
  played_since.has(@map) or played_since.size >= most_maps
}

// This has each map's latest change.
pub data Journal { changes: List<Change> = [] }
pub Journal is Json { changes as "entries" }

// The journal that these changes make, one after another, whichever tabs they came from.
pub fn Journal.replayed(changes: [Change]) -> Journal {
  var journal = Journal {}
  for change in changes.sorted_by(it => it.turn) { journal.keep(change) }
  journal
}

pub fn Journal.round_on(self, map: MapId) -> Round {
  @changes.first_where(change => change.map == map)?.round else Round()
}

// Returns the change, which is all that has to be saved.
pub fn Journal.change(edit self, map: MapId, make_change: fn(edit Round)) -> ignorable Change {
  claim keeps_others(old self, self, map)
  claim result.map == map and result.round == @round_on(map)

  var round = @round_on(map)
  make_change(edit round)
  latest = Change { map, round, turn: (@changes.first()?.turn else 0) + 1 }
  @keep(latest)
  latest
}

pub fn Journal.keep(edit self, latest: Change) {
  spec others = (old @changes).filter(change => change.map != latest.map)
  claim @changes == [latest] + others[..min(others.size, 29)]
  claim @round_on(latest.map) == latest.round
  claim keeps_others(old self, self, latest.map)

  @changes.retain(change => change.map != latest.map)
  @changes.insert(0, latest)
  @changes.truncate(most_maps)
}

// Playing on one map never alters another's round. It can only push that round out altogether, and
// only if 30 maps have been played since.
spec fn keeps_others(before: Journal, after: Journal, played: MapId) -> Bool {
  others = before.changes.filter(change => change.map != played)
  every map: MapId {
    is_pushed_out = others.size >= 30 and not others[..29].any(change => change.map == map)
    map == played
      or after.round_on(map) == if is_pushed_out { Round() } else { before.round_on(map) }
  }
}
