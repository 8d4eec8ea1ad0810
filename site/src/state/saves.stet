// Keeps the journal in the browser. Its storage has no lock, so a tab that wrote back what it had
// read could undo another's save. Instead each change goes under a new key, and a key is only
// removed once it's outdated.
import json
import storage
import ../formats/journal { Change, Journal }
import ../land/atlas { MapId }
import ../rules/round { Round }

const prefix = "round/"

data Save { key: Text, text: Text, change: Change }

pub helper saved_journal() {
  var saves = read_saves([])
  live other_tabs = storage.watch(prefix, on.outside_change: catch_up())

  // Older versions kept the whole journal under this one key, and their rounds stay here until
  // they're played again. It also takes any change that finds no room for a key of its own. If it
  // has no room either, it holds the change until the tab is closed, and tells the player.
  live old_and_spare = storage.slot("journal", Journal {}, on.outside_change: catch_up())

  live keyed_changes = @saves.map(save => copy save.change)
  pub live value = Journal.replayed(@old_and_spare.value.changes.reversed() + @keyed_changes)

  fn catch_up() { @saves = read_saves(@saves) }

  pub fn change(map: MapId, make_change: fn(edit Round)) {
    catch_up()
    var draft = copy @value
    latest = draft.change(map, make_change)
    if store(latest) { remove_outdated() } else { @old_and_spare.change(it => it.keep(latest)) }
  }

  // If there's no room for a second copy of the round, it takes the place of the first.
  fn store(latest: Change) -> Bool {
    text = json.encode(latest)
    new_key = "{prefix}{latest.map.country.name}/{latest.map.number}/{latest.turn}"
    old_keys = @saves.filter(save => save.change.map == latest.map).map(save => copy save.key)
    for key in [new_key] + old_keys {
      if Storage.set(:local, key, text) {
        @saves = read_saves(@saves + [Save { key, text, change: latest }])
        return true
      }
    }

    false
  }

  fn remove_outdated() {
    stored = @keyed_changes
    for save in @saves {
      if save.change.is_outdated_by(stored) { _ = Storage.set(:local, save.key, none) }
    }

    has_outdated = @old_and_spare.value.changes.any(it => it.is_outdated_by(stored))
    if has_outdated or @old_and_spare.has_failed {
      @old_and_spare.change(it => it.changes.retain(kept => not kept.is_outdated_by(stored)))
    }
  }
}

// Those that are `known` aren't parsed again. One that can't be read is passed over, and left
// there.
fn read_saves(known: [Save]) -> List<Save> {
  var saves = List<Save>()
  for key in Storage.keys(:local).filter(it => it.starts_with(prefix)) {
    text = Storage.get(:local, key) else continue
    change = known.first_where(save => save.text == text)?.change
      else json.try_decode<Change>(text)
      else continue
    saves.push(Save { key, text, change })
  }

  saves
}
