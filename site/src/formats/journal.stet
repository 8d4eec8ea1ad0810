// The rounds that the browser remembers, with the latest first.
import json { Json }
import ../land/atlas { MapId }
import ../rules/round { Round }

const most_entries = 30

// A change's turn is above every turn that its tab has seen. Those from before there were turns
// have 0.
pub data Entry { map: MapId, round: Round, turn: Int = 0 }
pub Entry is Json { is_saved = true }

// Once these are stored, nothing that any tab adds can bring this entry back into the journal.
pub fn Entry.is_outdated_by(self, stored: [Entry]) -> Bool {
  played_since = Set.of(stored.filter(other => other.turn > @turn).map(other => other.map))
  played_since.has(@map) or played_since.size >= most_entries
}

pub data Journal { entries: List<Entry> = [] }
pub Journal is Json

// The journal that these changes make, one after another, whichever tabs they came from.
pub fn Journal.replayed(changes: [Entry]) -> Journal {
  var journal = Journal {}
  for entry in changes.sorted_by(it => it.turn) { journal.keep(entry) }
  journal
}

pub fn Journal.round_on(self, map: MapId) -> Round {
  @entries.first_where(entry => entry.map == map)?.round else Round()
}

pub fn Journal.change(edit self, map: MapId, make_change: fn(edit Round)) {
  claim keeps_others(old self, self, map)

  var round = @round_on(map)
  make_change(edit round)
  @keep(Entry { map, round, turn: (@entries.first()?.turn else 0) + 1 })
}

pub fn Journal.keep(edit self, latest: Entry) {
  spec others = (old @entries).filter(entry => entry.map != latest.map)
  claim @entries == [latest] + others[..min(others.size, 29)]
  claim @round_on(latest.map) == latest.round
  claim keeps_others(old self, self, latest.map)

  @entries.retain(entry => entry.map != latest.map)
  @entries.insert(0, latest)
  @entries.truncate(most_entries)
}

// Playing on one map never alters another's round. It can only push that round out altogether, and
// only if 30 maps have been played since.
spec fn keeps_others(before: Journal, after: Journal, played: MapId) -> Bool {
  others = before.entries.filter(entry => entry.map != played)
  every map: MapId {
    is_pushed_out = others.size >= 30 and not others[..29].any(entry => entry.map == map)
    map == played
      or after.round_on(map) == if is_pushed_out { Round() } else { before.round_on(map) }
  }
}
