// The rounds that the browser remembers, with the latest first.
import json { Json }
import ../rules/round { Round }
import ./atlas { MapId }

const most_entries = 30

pub data Entry { map: MapId, round: Round }
pub Entry is Json

pub data Journal { entries: List<Entry> = [] }
pub Journal is Json

pub fn Journal.round_on(self, map: MapId) -> Round {
  @entries.first_where(entry => entry.map == map)?.round else Round()
}

pub fn Journal.change(edit self, map: MapId, make_change: fn(edit Round)) {
  claim keeps_others(old self, self, map)

  var changed = @round_on(map)
  make_change(edit changed)
  @keep(map, changed)
}

fn Journal.keep(edit self, map: MapId, take round: Round) {
  spec others = (old @entries).filter(entry => entry.map != map)
  claim @entries == [Entry { map, round }] + others[..min(others.size, 29)]
  claim @round_on(map) == round
  claim keeps_others(old self, self, map)

  @entries.retain(entry => entry.map != map)
  @entries.insert(0, Entry { map, round })
  @entries.truncate(most_entries)
}

// Playing on one map never alters another's round. It can only push that round out altogether, and
// only if 30 maps have been played since.
spec fn keeps_others(before: Journal, after: Journal, played: MapId) -> Bool {
  others = before.entries.filter(entry => entry.map != played)
  every map: MapId {
    is_pushed_out = others.size >= 30 and not others[..29].any(entry => entry.map == map)
    map == played
      or after.round_on(map) == if is_pushed_out { Round() } else { before.round_on(map) }
  }
}
