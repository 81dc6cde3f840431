// A link to the page that carries a wiring, as in "?wires=bearing.steering.100.5".
import browser
import router
import widgets/toasts
import ./bench
import ./rules/blueprint
import ./rules/wiring { Wiring }

pub fn link_to(wiring: Wiring) -> Text {
  "{window.location.origin}{window.location.pathname}?wires={blueprint.write(wiring)}"
}

// Fits the wiring in the page's address, if there is one.
pub fn follow() {
  wires = router.query("wires") else return

  // With the link left in the address, a reload would undo the player's changes to it.
  router.replace("/")
  match blueprint.parse(wires) {
    some(shared) => bench.swap_in(shared, "This cheetah was wired by whoever sent you the link.")
    none => toasts.show("The wiring in that link couldn't be read.", kind: :warning)
  }
}
