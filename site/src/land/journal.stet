// The rounds that the browser remembers, with the latest first.
import json { Json }
import ../rules/round { Round }
import ./atlas { MapId }

const most_entries = 30

pub data Entry { map: MapId, round: Round }
pub Entry is Json

pub data Journal { entries: List<Entry> = [] }
pub Journal is Json

pub fn Journal.round_on(self, map: MapId) -> Round {
  @entries.first_where(entry => entry.map == map)?.round else Round()
}

pub fn Journal.change(edit self, map: MapId, make_change: fn(edit Round)) {
  var changed = @round_on(map)
  make_change(edit changed)
  @entries.retain(entry => entry.map != map)
  @entries.insert(0, Entry { map, round: changed })
  @entries.truncate(most_entries)
}
