// The shelf that the browser keeps. Its storage has no lock, and a busy tab hears late of the
// others' writes. So each wiring has a key of its own, where no other's save can land on it.
import storage
import widgets/toasts
import ./old_shelf { old_shelf }
import ./rules/shelf { Kept, Reason, Restock }

const prefix = "shelf/"

// A wiring's key holds its place in the order that they were added.
data Stored { kept: Kept, place: u32 }

pub helper stored_shelf(on.outside_change) {
  var stored = read_keys()
  pub var has_failed = false

  live older = old_shelf()
  live other_tabs = storage.watch(prefix, on.outside_change: hear())

  // The oldest is first.
  pub live kept = @older.kept + @stored.map(it => it.kept)

  fn hear() {
    @stored = read_keys()
    on.outside_change()
  }

  // Nothing is dropped unless all that's to be added has been saved.
  pub fn apply(restock: Restock) {
    @has_failed = not restock.adds.all(add)
    if not @has_failed {
      for gone in restock.drops { drop(gone) }
    }

    @stored = read_keys()
  }

  fn drop(gone: Kept) {
    _ = Storage.set(:local, key_of(gone), none)
    @older.drop(gone)
  }

  task warn {
    run while @has_failed

    notice = "Your changes couldn't be saved on this device."
    _ = await toasts.show_with_button(notice, "OK", kind: :error, duration: 0s)
  }
}

fn key_of(kept: Kept) -> Text { "{prefix}{kept.reason.name}/{kept.blueprint}" }

fn add(kept: Kept) -> Bool {
  last: Int = read_keys().last()?.place else 0
  Storage.set(:local, key_of(kept), "{last + 1}")
}

fn read_keys() -> List<Stored> {
  Storage.keys(:local).filter_map(read_key).sorted_by(it => it.place)
}

// A wiring whose place is damaged goes first.
fn read_key(key: Str) -> Stored? {
  (reason, blueprint) = (try key.strip_prefix(prefix)).cut('/')
  kept = Kept { reason: try Reason.from_name(reason), blueprint: try blueprint }
  Stored { kept, place: u32.of(Storage.get(:local, key)?.to_int() else 0) else 0 }
}
