import test_tabs { BrowserTab, TestColor, css, wait }
import ./paint/camera { Camera }
import ./player { open_herd, open_page, run_to_the_end, text_of, watch_heat }
import ./rules/gazelles { Gazelle }
import ./rules/heat { Heat }
import ./rules/helpers { herder }
import ./rules/vector { Vector }

with test_tabs

test "a release plays at half speed, and the tag counts when it lands" {
  tab = open_page()
  expect tab.is_disabled("Play") and tab.is_disabled("Replay time")
  tab.click("Release the cheetah")
  wait(8s)
  expect text_of(tab, "#score") == "0 of 6 tagged"
  wait(4s)
  expect text_of(tab, "#score") == "1 of 6 tagged"
  expect text_of(tab, "#time") == "4.28 s" and tab.is_visible("Play")
}

test "winding back and watching a tag again doesn't change the score" {
  tab = open_page()
  run_to_the_end(tab)
  tab.type("Replay time", "100")
  expect text_of(tab, "#time") == "2.00 s" and text_of(tab, "#score") == "1 of 6 tagged"
  tab.click("1×")
  tab.click("Watch it again")
  wait(7s)
  expect text_of(tab, "#time") == "4.28 s" and text_of(tab, "#score") == "1 of 6 tagged"
}

test "a paused replay stays put, and Play at the end starts it over" {
  tab = open_page()
  run_to_the_end(tab)
  tab.click("Play")
  wait(1s)
  tab.click("Pause")
  paused_at = text_of(tab, "#time")
  wait(2s)
  expect text_of(tab, "#time") == paused_at and "0.00 s" < paused_at < "0.60 s"
}

// The color of a place on the plain, in the picture of the whole chase.
fn color_of(tab: BrowserTab, heat: Heat, place: Vector) -> TestColor {
  box = tab.bounding_box(css("#field"))
  pixel =
    Camera.over_all(Reel.of_heat(heat), Vector { x: box.width, y: box.height }).pixel_of(place)
  tab.color_at(css("#field"), pixel.x, pixel.y)
}

test "the picture has the sight line, the dust, and shade outside the field of view" {
  heat = Heat.played_out(:dash, Wiring.straight_aim())
  tab = open_page()
  run_to_the_end(tab)
  tab.click("Whole chase")
  tab.type("Replay time", "0")
  expect color_of(tab, heat, Vector { x: 5.0, y: 1.0 }).b > 230
  expect color_of(tab, heat, Vector { x: 15.0, y: -3.0 }).r > 190
  expect color_of(tab, heat, Vector.toward(70.0.to_radians()) * 6.0).g > 130
  expect color_of(tab, heat, Vector.toward(80.0.to_radians()) * 6.0).g < 130

  // By now that dust is behind the cheetah.
  tab.type("Replay time", "200")
  expect color_of(tab, heat, Vector { x: 15.0, y: -3.0 }).r < 170
}

test "the previous cheetah's track stays on the ground after a change of wires" {
  before = Heat.played_out(:hook, Wiring.straight_aim())
  after = Heat.played_out(:hook, Wiring())
  tab = open_page()
  watch_heat(tab, "Hook")
  run_to_the_end(tab)
  tab.click("Cut Bearing → Steering")
  run_to_the_end(tab)
  tab.click("Whole chase")
  expect color_of(tab, after, before.at(150).cheetah.position).g < 50
}

test "each animal's track is drawn where it ran, in its own color" {
  heat = Heat.played_out(:hook, Wiring.straight_aim())
  tab = open_page()
  watch_heat(tab, "Hook")
  run_to_the_end(tab)
  tab.click("Whole chase")
  gold = color_of(tab, heat, heat.at(160).cheetah.position)
  pink = color_of(tab, heat, heat.at(160).gazelle.position)
  expect (gold.r, gold.g, gold.b) == (0xf7, 0xb9, 0x2e)
  expect (pink.r, pink.g, pink.b) == (0xf7, 0x92, 0xc4)
}

test "in Whole chase, the herd's sight lines are in the watched gazelle's color, edged with ink" {
  herd = Reel(Hunt.played_out(herder()), :herd)
  tab = open_herd()
  run_to_the_end(tab)
  tab.click("Whole chase")
  box = tab.bounding_box(css("#field"))
  camera = Camera.over_all(herd, Vector { x: box.width, y: box.height })
  for (tick, gazelle, coat) in [
    (220, Gazelle.dash, (0xff, 0x75, 0x63)),
    (320, :hook, (0xf7, 0x92, 0xc4)),
  ] {
    eyes = camera.pixel_of(herd.at(tick).cheetah.position)
    line = camera.pixel_of(herd.member_at(tick, gazelle).body.position) - eyes
    middle = eyes + line * 0.6
    found = tab.color_at(css("#field"), middle.x, middle.y)
    expect (found.r - coat.0).abs() + (found.g - coat.1).abs() + (found.b - coat.2).abs() < 60

    aside = Vector { x: -line.y, y: line.x } / line.length()
    edge = [-2.0, -1.5, 1.5, 2.0].map(it => middle + aside * it)
    expect edge.any(it => tab.color_at(css("#field"), it.x, it.y).g < 70)
  }
}

test "the legend has a previous track only once another cheetah has been run" {
  tab = open_page()
  run_to_the_end(tab)
  expect not tab.is_visible("Previous track")
  tab.type("Strength", "50")
  tab.click("Release the cheetah")
  expect tab.is_visible("Previous track")
}

test "at a quarter speed, four seconds play one second of the chase" {
  tab = open_page()
  tab.set_frame_rate(50)
  tab.type("Strength", "50")
  tab.click("Release the cheetah")
  tab.type("Replay time", "20")
  tab.click("¼×")
  tab.click("Play")
  wait(4s)

  // The clock starts at the first frame after Play, so it can be one frame short of 1.40 s.
  expect text_of(tab, "#time") is "1.38 s" | "1.40 s"
}
