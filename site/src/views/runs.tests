import json
import test_tabs { css }
import ../player {
  add_wire, champion_link, logbook_column, open_page, open_with_saved, run_to_the_end, text_of,
  wires_of,
}
import ../rules/helpers { champion_blueprint, herder_blueprint }
import ../rules/score { Score }

with test_tabs

const first_row = "1 Best heats Best herd | Nearest Bearing → Steering +100%, 0.10 s"
  + " | 1 | 4.28 s | 2 | 7.34 s | Refit"

test "a finished run is logged once, kept after a reload, and can be refitted" {
  tab = open_page()
  tab.click("Release the cheetah")
  expect tab.is_visible("Each wiring that you run to the end is kept here.")
  tab.press_in("Replay time", "end")
  expect text_of(tab, "#logbook td") == first_row

  add_wire(tab, "Drift", "Steering")
  run_to_the_end(tab)
  tab.reload()
  tab.click("Refit run 1")
  expect wires_of(tab) == ["Bearing → Steering"] and tab.is_disabled("Refit run 1")
  run_to_the_end(tab)
  expect logbook_column(tab, "Run") == ["2 Best heats", "1 Best herd"]
}

test "a clean sweep's time is the sum of its six tags" {
  tab = open_page(champion_link)
  run_to_the_end(tab)
  var total = 0.0
  for result in tab.texts(css(".result")) {
    total += result.words().list()[2].to_float() else panic("it should be a time")
  }

  expect text_of(tab, "#score") == "6 of 6 tagged"
  expect text_of(tab, "#note").starts_with("All six, in {total.to_fixed(2)} s")
  expect logbook_column(tab, "Heats") == ["6"]
  expect logbook_column(tab, "Time to tag") == ["{total.to_fixed(2)} s"]
}

test "a logbook that can't be read says so, and is set aside for a new one" {
  cut_short = `{"entries":[{"number":1,"bluepr`
  tab = open_with_saved([("logbook", cut_short)])
  expect tab.is_visible("The saved logbook couldn't be read. Your next run starts a new one.")
  run_to_the_end(tab)
  tab.reload()
  expect logbook_column(tab, "Run") == ["1 Best heats Best herd"]
  expect tab.stored(:local, "logbook.unread") == cut_short
}

test "a run with impossible wires isn't shown, and a wrong score is put right at once" {
  entries = [
    `{"number":1,"blueprint":"bearing.steering.100.5","score":{"tags":5,"ticks":500}}`,
    `{"number":2,"blueprint":"smell.tail.100.5","score":{"tags":99,"ticks":-5}}`,
  ]
  tab = open_with_saved([("logbook", `{"entries":[` + entries.join(",") + "]}")])
  expect text_of(tab, "#logbook td") == first_row
  run_to_the_end(tab)
  expect text_of(tab, "#logbook td") == first_row
}

test "a wrong saved score isn't shown, and doesn't take Best from a real one" {
  entries = [
    `{"number":1,"blueprint":"bearing.steering.100.5","score":{"tags":1,"ticks":214}}`,
    `{"number":2,"blueprint":"","score":{"tags":6,"ticks":0}}`,
  ]
  tab = open_with_saved([("logbook", `{"entries":[` + entries.join(",") + "]}")])
  expect logbook_column(tab, "Run") == ["2", "1 Best heats Best herd"]
  expect logbook_column(tab, "Heats") == ["0", "1"]
}

test "sorted by time, a run that tagged nobody isn't the quickest" {
  tab = open_page()
  run_to_the_end(tab)
  tab.click("Cut Bearing → Steering")
  run_to_the_end(tab)
  add_wire(tab, "Drift", "Steering")
  run_to_the_end(tab)
  tab.click("Time to tag")
  expect logbook_column(tab, "Time to tag") == ["4.28 s", "14.78 s", "–"]
}

test "each column sorts either way by the numbers that it shows, with any dash last" {
  blueprints = ["drift.steering.100.5", "", "bearing.steering.100.5", "size.tail.10.5"]
  entries =
    List.filled_by(4, at => Entry { number: at + 8, blueprint: blueprints[at], score: Score {} })
  tab = open_with_saved([("logbook", "\{\"entries\":{json.encode(entries)}}")])
  for heading in ["Run", "Heats", "Time to tag", "Herd", "Last tag"] {
    for direction in [1.0, -1.0] {
      tab.click(heading)
      cells = logbook_column(tab, heading)
      ranks = cells.map(it => it.cut(' ').0.to_float().map(n => n * direction) else F64.infinity())
      expect ranks.size == 4 and ranks == ranks.sorted()
    }
  }
}

test "an old link's heats are the same under each focus, and each makes its own entry" {
  tab = open_page(champion_link)
  expect text_of(tab, "#focus [aria-pressed=true]") == "Nearest"
  for focus in ["Nearest", "Straight ahead", "Locked on"] {
    tab.click(css("#focus button", text: focus))
    run_to_the_end(tab)
    expect tab.texts(css(".result"))[..6]
      == ["3.50", "2.42", "2.28", "2.48", "3.38", "3.78"].map(it => "Tagged in {it} s")
  }

  expect text_of(tab, "#logbook .focus") == "Locked on | Straight ahead | Nearest"
  expect logbook_column(tab, "Heats") == ["6", "6", "6"]
  expect logbook_column(tab, "Time to tag") == ["17.84 s", "17.84 s", "17.84 s"]
}

// As the page saved it before there was a herd.
fn old_book(blueprints: [Str]) -> Text {
  entries = List.filled_by(blueprints.size, at => {
    json.fill(`{"number":?,"blueprint":?,"score":{"tags":0,"ticks":0}}`, at + 1, blueprints[at])
  })

  `{"entries":[` + entries.join(",") + "]}"
}

test "a full book from before the herd keeps every run, and then drops the oldest that's no best" {
  others = List.filled_by(10, at => "size.tail.{at * 10}.5")
  book = old_book([champion_blueprint[..], herder_blueprint[..]] + others.map(it => it[..]))
  tab = open_with_saved([("logbook", book)])
  expect tab.texts(css("#logbook .focus")) == List.filled(12, "Nearest")
  for (heading, oldest) in [
    ("Heats", "6"), ("Time to tag", "17.84 s"), ("Herd", "3"), ("Last tag", "5.32 s"),
  ] {
    expect logbook_column(tab, heading).last() == oldest
  }

  run_to_the_end(tab)
  expect logbook_column(tab, "Run")
    == ["13", "12", "11", "10", "9", "8", "7", "6", "5", "4", "2 Best herd", "1 Best heats"]
}

test "sorted by a score, equal tags go by time" {
  book = old_book([
    "straight_ahead~{herder_blueprint}",
    champion_blueprint,
    "locked_on~{herder_blueprint}",
    herder_blueprint,
  ])
  tab = open_with_saved([("logbook", book)])
  for _ in 0..2 { tab.click("Herd") }
  expect logbook_column(tab, "Last tag") == ["7.40 s", "7.44 s", "7.86 s", "5.32 s"]
  tab.click("Heats")
  expect logbook_column(tab, "Time to tag") == ["18.38 s", "18.38 s", "18.38 s", "17.84 s"]
}
