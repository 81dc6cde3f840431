// The shelf that the browser keeps. Its storage has no lock, and a busy tab hears late of the
// others' writes. So each spare has a key of its own, where no other's save can land on it.
import json { Json }
import storage
import widgets/toasts
import ./rules/shelf { Reason, Restock, Spare }

const prefix = "shelf/"

// An older version of the page kept them all in one list, to which nothing is added now.
data Shelf { blueprints: List<Text> = [] }
Shelf is Json

// A spare's key holds its place in the order that they were added.
data Stored { spare: Spare, place: u32 }

pub helper stored_shelf(on.outside_change) {
  var stored = read_keys()
  pub var has_failed = false

  live older = storage.slot("shelf", Shelf {})
  live other_tabs = storage.watch(prefix, on.outside_change: hear())

  // The oldest is first.
  pub live spares = @older.value.blueprints.map(blueprint => Spare { reason: :replaced, blueprint })
    + @stored.map(it => it.spare)

  fn hear() {
    @stored = read_keys()
    on.outside_change()
  }

  // Nothing is dropped unless all that's to be added has been saved.
  pub fn apply(restock: Restock) {
    @has_failed = not restock.adds.all(add)
    if not @has_failed {
      for spare in restock.drops { drop(spare) }
    }

    @stored = read_keys()
  }

  fn drop(spare: Spare) {
    _ = Storage.set(:local, key_of(spare), none)
    if spare.reason == :replaced and @older.value.blueprints.has(spare.blueprint) {
      @older.change(it => it.blueprints.retain(other => other != spare.blueprint))
    }
  }

  task warn {
    run while @has_failed

    notice = "Your changes couldn't be saved on this device."
    _ = await toasts.show_with_button(notice, "OK", kind: :error, duration: 0s)
  }
}

fn key_of(spare: Spare) -> Text { "{prefix}{spare.reason.name}/{spare.blueprint}" }

fn add(spare: Spare) -> Bool {
  last: Int = read_keys().last()?.place else 0
  Storage.set(:local, key_of(spare), "{last + 1}")
}

fn read_keys() -> List<Stored> {
  Storage.keys(:local).filter_map(read_key).sorted_by(it => it.place)
}

// A spare whose place is damaged goes first.
fn read_key(key: Str) -> Stored? {
  (reason, blueprint) = (try key.strip_prefix(prefix)).cut('/')
  spare = Spare { reason: try Reason.from_name(reason), blueprint: try blueprint }
  Stored { spare, place: u32.of(Storage.get(:local, key)?.to_int() else 0) else 0 }
}
