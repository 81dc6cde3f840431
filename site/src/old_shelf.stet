// What older versions of the page left in storage. They kept the whole shelf as one list. Nothing
// is added to that now, but its wirings stay until they're dropped like any others.
//
// They also saved the board's wiring without shelving it. That needs no care of its own, since
// every save keeps the wiring that it saves over.
import json { Json }
import storage
import ./rules/shelf { Kept }

data OldShelf { blueprints: List<Text> = [] }
OldShelf is Json

pub helper old_shelf() {
  live slot = storage.slot("shelf", OldShelf {})

  // A wiring only went on that list once it had been replaced.
  pub live kept = @slot.value.blueprints.map(blueprint => Kept { reason: :replaced, blueprint })

  pub fn drop(gone: Kept) {
    if @kept.has(gone) {
      @slot.change(it => it.blueprints.retain(other => other != gone.blueprint))
    }
  }
}
