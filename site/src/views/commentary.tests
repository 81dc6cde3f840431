import test_tabs { BrowserTab, css }
import ../player { open_herd, open_page, run_to_the_end, text_of, watch_heat }

with test_tabs

test "the story of Dusty's heat is told in order, and each beat goes to its very tick" {
  tab = open_page()
  watch_heat(tab, "Dusty")
  expect tab.is_visible("Nothing has happened yet.")
  run_to_the_end(tab)
  beats = tab.texts(css("#story button"))
  expect beats.map(beat => beat.cut_text(" s ").1 else "") == [
    "Dusty swerves right",
    "The cheetah skids on dust",
    "The cheetah loses sight",
    "The cheetah gives up",
  ]

  tab.click(beats[1])
  expect text_of(tab, ".grip span") == "Skidding | on dust"
  tab.click(beats[2])
  expect beats[2].starts_with(text_of(tab, "#time")) and text_of(tab, ".eye") == "It can't see her"
  tab.press_in("Replay time", "left")
  expect text_of(tab, ".eye") == "What it sees"
}

test "the story doesn't give the ending away" {
  tab = open_page()
  tab.click("Release the cheetah")
  tab.type("Replay time", "213")
  expect text_of(tab, "#story button").ends_with("Dash bolts")
  tab.type("Replay time", "214")
  expect text_of(tab, "#story button").ends_with("4.28 s The cheetah tags her")
}

test "the herd's story tells each tag and each change of gazelle" {
  tab = open_herd()
  expect tab.is_visible("Nothing has happened yet.")
  run_to_the_end(tab)
  beats = tab.texts(css("#story button"))
    .filter(it => it.contains("cheetah") and not it.contains("skids"))
  expect beats.map(it => it.replace(" The cheetah", "")) == [
    "0.00 s watches Fibber",
    "3.82 s watches Ziggy",
    "3.86 s tags Ziggy",
    "3.86 s watches Fibber",
    "3.90 s tags Fibber",
    "3.90 s watches Dash",
    "5.84 s tags Dash",
    "5.84 s watches Dusty",
    "5.98 s tags Dusty",
    "5.98 s watches Hook",
    "7.44 s tags Hook",
    "7.44 s loses the herd",
    "8.62 s gives up",
  ]
}

test "the story says when a search begins and which way it turns, and Dash's heat has none" {
  tab = open_page()
  tab.click("Search")
  run_to_the_end(tab)
  expect not text_of(tab, "#story").contains("search")

  watch_heat(tab, "Ziggy")
  beats = tab.texts(css("#story button"))
  expect beats.has("2.66 s The cheetah loses sight, and turns right to search")
  expect beats.has("5.24 s The cheetah sees her again")
  expect beats.last() == "10.00 s The cheetah winds down"

  watch_heat(tab, "Hook")
  expect tab.is_visible("2.50 s The cheetah loses sight, and turns left to search")
  expect tab.is_visible("3.56 s The cheetah sees her again")
}

fn flurries_in(tab: BrowserTab) -> List<Text> {
  tab.texts(css("#story button")).filter_map(it => it.cut_text(" makes ").1.map(rest => "{rest}"))
}

fn flurries_end(tab: BrowserTab) -> List<Text> {
  flurries_in(tab).map(it => "{it.cut_text("until ").1 else ""}")
}

test "a flurry that's still going on lasts until the moment on show" {
  tab = open_page("/?wires=search~size.speed.200.12")
  watch_heat(tab, "Whirl")
  tab.click("Release the cheetah")
  tab.type("Replay time", "490")
  expect text_of(tab, "#time") == "9.80 s" and flurries_end(tab) == ["4.42 s", "6.14 s", "9.80 s"]
  tab.click("Skip to the end")
  expect flurries_end(tab) == ["4.42 s", "6.14 s", "10.00 s"]

  tab.visit("/?wires=search~bearing.steering.10.2")
  watch_heat(tab, "The herd")
  run_to_the_end(tab)
  expect flurries_in(tab).last() == "14 short searches to the left, until 30.00 s"
}

test "a dither has one line in the story, and the toymaker counts it and suggests Locked on" {
  tab = open_page("/?wires=bearing.steering.110.5")
  watch_heat(tab, "The herd")
  run_to_the_end(tab)
  expect text_of(tab, "#herd-result") == "1 tag in 9.60 s"
  expect tab.texts(css("#story button")).has(
    "3.88 s The cheetah dithers between Dash, Ziggy and Fibber, changing 3 times, and ends on Dash"
  )
  expect text_of(tab, "#note")
    == "It tagged one of the herd, at 9.60 s. It dithered, and 3 quick changes of gazelle each "
      + "blanked Drift. At 9.80 s it had nobody left in view, with Dash, Ziggy, Hook, Whirl and "
      + "Fibber beside or behind it."
  tab.click("Give me a hint")
  expect tab.has_text(css("details"), "Choose Locked on")
}

test "the herd's story has the watched gazelle's dodges, the skid and the loss, in order" {
  tab = open_page()
  tab.click("Straight ahead")
  watch_heat(tab, "The herd")
  run_to_the_end(tab)
  expect tab.texts(css("#story button")) == [
    "0.00 s The cheetah watches Ziggy",
    "3.52 s Ziggy swerves right",
    "3.86 s The cheetah watches Hook",
    "5.66 s Hook swerves left",
    "6.80 s The cheetah skids on dust",
    "6.86 s The cheetah loses the herd",
    "8.04 s The cheetah gives up",
  ]
  expect text_of(tab, "#note")
    .starts_with("It tagged none of the herd. At 6.86 s it had nobody left in view")
}

test "winding back takes nothing from the story, or from the toymaker's account" {
  tab = open_page("/?wires=search~size.speed.200.12")
  watch_heat(tab, "Whirl")
  run_to_the_end(tab)
  tab.type("Replay time", "100")
  expect text_of(tab, "#time") == "2.00 s" and tab.count(css("#story button")) == 17
  expect flurries_end(tab) == ["4.42 s", "6.14 s", "10.00 s"]
  expect text_of(tab, "#note").ends_with("It searched 10 times, and was still looking at the end.")
}
