import test_tabs { css, wait }
import ../player { open_herd, open_page, reading_at, run_to_the_end, text_of, watch_heat }
import ../rules/herd { Herd }
import ../rules/wiring { Wiring }

with test_tabs

test "the herd is the seventh tab, and every release runs it, for a score of its own" {
  tab = open_page()
  expect tab.texts(css("[role=tab] b"))[6..] == ["The herd"]
  expect text_of(tab, "#herd-result, #herd-score") == "All at once | Herd: not run yet"
  run_to_the_end(tab)
  expect text_of(tab, "#herd-result, #score, #herd-score")
    == "2 tags in 7.34 s | 1 of 6 tagged | Herd: 2 of 6"

  tab.click("Straight ahead")
  expect text_of(tab, "#herd-result, #herd-score") == "All at once | Herd: not run yet"
  run_to_the_end(tab)
  expect text_of(tab, "#herd-result, #herd-score") == "No tags | Herd: 0 of 6"
}

test "the herd's result is kept back, and its run unlogged, until its chase is over" {
  tab = open_herd()
  tab.click("Release the cheetah")
  tab.type("Replay time", "371")
  expect text_of(tab, "#herd-result, #score, #herd-score")
    == "Running… | 6 of 6 tagged | Herd: 4 of 6"
  tab.type("Replay time", "430")
  expect text_of(tab, "#herd-score") == "Herd: 5 of 6" and tab.count(css("#logbook .focus")) == 0
  tab.type("Replay time", "431")
  expect text_of(tab, "#herd-result") == "5 tags in 7.44 s"
    and tab.count(css("#logbook .focus")) == 1
}

test "dragging back shows a gazelle untagged, and playing on doesn't count her twice" {
  tab = open_herd()
  run_to_the_end(tab)
  tab.type("Replay time", "230")
  expect text_of(tab, "#roll .tagged b") == "Ziggy | Fibber"
  expect text_of(tab, "#roll .watched b") == "Dash" and text_of(tab, ".eye") == "It's watching Dash"
  tab.click("1×")
  tab.click("Play")
  wait(6s)
  expect text_of(tab, "#roll .tagged b") == "Dash | Ziggy | Hook | Dusty | Fibber"
  expect text_of(tab, "#herd-score") == "Herd: 5 of 6" and text_of(tab, "#time") == "8.62 s"
  expect text_of(tab, ".eye") == "It has nobody to watch"
}

test "on the board, Drift and Looming are zero on the first tick with another gazelle" {
  tab = open_page()
  watch_heat(tab, "The herd")
  run_to_the_end(tab)
  frames = Herd.played_out(Wiring.straight_aim()).frames
  change = frames.find_where(it => it.watched != frames[0].watched) else panic("it should change")
  for tick in change - 1..=change + 1 {
    tab.type("Replay time", "{tick}")
    is_blanked = reading_at(tab, "Drift") == "0%" and reading_at(tab, "Looming") == "0%"
    expect is_blanked == (tick == change) and reading_at(tab, "Size") != "0%"
  }
}
