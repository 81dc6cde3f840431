import test_tabs { css, wait }
import ../player { open_page, run_to_the_end, text_of, watch_heat }
import ../rules/gazelles { Gazelle }
import ../rules/heat { Heat }
import ../rules/wiring { Wiring }

with test_tabs

test "each heat's result is kept back until its time" {
  tab = open_page()
  expect tab.texts(css(".result"))[0] == "Bolts"
  tab.click("Release the cheetah")

  // Hook's heat is the first to end, at tick 184.
  tab.type("Replay time", "185")
  expect tab.texts(css(".result")).map(it => it == "Running…")
    == [true, true, false, true, true, true]
}

test "a miss is the nearest that the cheetah came, less its meter of reach" {
  tab = open_page()
  run_to_the_end(tab)
  results = tab.texts(css(".result"))
  expect results[0] == "Tagged in 4.28 s" and tab.count(css(".rosette")) == 1
  for at in 1..6 {
    frames = Heat.played_out(Gazelle.all[at], Wiring.straight_aim()).frames
    ["Missed", "by", number, "m"] = results[at].words().list() else panic("it should be a miss")
    meters = number.to_float() else panic("it should be a number")
    expect frames.any(it => it.gap() <= 1.0 + meters) and frames.all(it => it.gap() > 0.9 + meters)
  }
}

test "choosing a gazelle plays her heat from its start, but doesn't release the cheetah" {
  tab = open_page()
  watch_heat(tab, "Whirl")
  wait(1s)
  expect text_of(tab, ".caption").starts_with("Whirl slows") and text_of(tab, "#time") == "0.00 s"

  run_to_the_end(tab)
  expect text_of(tab, "#score") == "1 of 6 tagged"
  watch_heat(tab, "Hook")
  expect text_of(tab, "#time") == "0.00 s"
  wait(10s)
  expect text_of(tab, "#time") == "3.68 s"
}
