// Keeps the journal in the browser. Its storage has no lock, so a tab that wrote back what it had
// read could undo another's save. Instead each change goes under a new key, and a key is only
// removed once it's outdated.
import json
import storage
import ../formats/journal { Entry, Journal }
import ../land/atlas { MapId }
import ../rules/round { Round }

const prefix = "round/"

data Save { key: Text, text: Text, entry: Entry }

pub helper saved_journal() {
  var saves = read_saves([])
  live other_tabs = storage.watch(prefix, on.outside_change: catch_up())

  // This has the rounds from before each had a key, and any that there's no room for. If it has no
  // room either, it holds them until the tab is closed, and tells the player.
  live spare = storage.slot("journal", Journal {}, on.outside_change: catch_up())

  live entries = @saves.map(save => copy save.entry)
  pub live value = Journal.replayed(@spare.value.entries.reversed() + @entries)

  fn catch_up() { @saves = read_saves(@saves) }

  pub fn change(map: MapId, make_change: fn(edit Round)) {
    catch_up()
    var changed = copy @value
    changed.change(map, make_change)
    entry = changed.entries[0]
    if store(entry) { remove_outdated() } else { @spare.change(it => it.keep(entry)) }
  }

  // If there's no room for a second copy of the round, it takes the place of the first.
  fn store(entry: Entry) -> Bool {
    text = json.encode(entry)
    new_key = "{prefix}{entry.map.country.name}/{entry.map.number}/{entry.turn}"
    old_keys = @saves.filter(save => save.entry.map == entry.map).map(save => copy save.key)
    for key in [new_key] + old_keys {
      if Storage.set(:local, key, text) {
        @saves = read_saves(@saves + [Save { key, text, entry }])
        return true
      }
    }

    false
  }

  fn remove_outdated() {
    stored = @entries
    for save in @saves {
      if save.entry.is_outdated_by(stored) { _ = Storage.set(:local, save.key, none) }
    }

    if @spare.has_failed or @spare.value.entries.any(entry => entry.is_outdated_by(stored)) {
      @spare.change(it => it.entries.retain(entry => not entry.is_outdated_by(stored)))
    }
  }
}

// Those that are `known` aren't parsed again. One that can't be read is passed over, and left
// there.
fn read_saves(known: [Save]) -> List<Save> {
  var saves = List<Save>()
  for key in Storage.keys(:local).filter(it => it.starts_with(prefix)) {
    text = Storage.get(:local, key) else continue
    entry = known.first_where(save => save.text == text)?.entry
      else json.try_decode<Entry>(text)
      else continue
    saves.push(Save { key, text, entry })
  }

  saves
}
