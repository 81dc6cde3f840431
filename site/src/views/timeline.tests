import test_tabs { BrowserTab, TestColor, css }
import ../player { open_herd, open_page, run_to_the_end, text_of, watch_heat }
import ../rules/heat { Heat }
import ../rules/wiring { Wiring }

with test_tabs

test "a press halfway along the chart goes to the middle of the heat" {
  tab = open_page()
  watch_heat(tab, "Hook")
  run_to_the_end(tab)
  tab.point_at("Replay time", tab.bounding_box(css("#timeline")).width / 2.0, 100.0)
  tab.pointer_down()
  tab.pointer_up()
  expect text_of(tab, "#time") == "1.84 s"
}

fn color_at_tick(tab: BrowserTab, heat: Heat, tick: Int, y: F64) -> TestColor {
  width = tab.bounding_box(css("#timeline")).width
  tab.color_at(css("#timeline"), width * F64(tick) / F64(heat.last_tick()), y)
}

test "the chart has the wire's output, the skid and the blind stretch at their times" {
  heat = Heat.played_out(:dusty, Wiring.straight_aim())
  skid = heat.frames.find_where(it => it.cheetah.push.is_skidding) else panic("it should skid")
  lost = heat.frames.find_where(it => it.sighting is none) else panic("it should lose her")
  tab = open_page()
  watch_heat(tab, "Dusty")
  run_to_the_end(tab)

  // Each lane is 30 pixels high.
  expect color_at_tick(tab, heat, skid - 2, 110.0).r < 120
  expect color_at_tick(tab, heat, skid + 1, 110.0).r == 255
  expect color_at_tick(tab, heat, lost - 2, 65.0).a == 0
  expect color_at_tick(tab, heat, lost + 1, 65.0).a == 255

  // She was at the right edge of the view when it lost her, and the wire takes five ticks.
  expect color_at_tick(tab, heat, lost + 3, 2.0).r > 150
  expect color_at_tick(tab, heat, lost + 8, 2.0).r < 60
}

test "the herd's band has the color of whoever was watched, and none once nobody was" {
  tab = open_herd()
  run_to_the_end(tab)
  expect tab.texts(css(".lanes span"))[0] == "Watching"
  width = tab.bounding_box(css("#timeline")).width

  // It watches Fibber, Ziggy for two ticks, Dash, Dusty and Hook, and the chase has 431 ticks.
  ticks = [100.0, 191.5, 250.0, 295.0, 350.0, 400.0]
  colors = ticks.map(it => tab.color_at(css("#timeline"), width * it / 431.0, 4.0))
  expect colors.map(it => (it.r << 16) | (it.g << 8) | it.b)
    == [0x6f9cff, 0x5fd4e6, 0xff7563, 0xf0904f, 0xf792c4, 0x2c3550]
}

test "the chart has a search's full turn and half brake, for as long as it lasts" {
  heat = Heat.played_out(:ziggy, Wiring.straight_aim().with_search(true))
  tab = open_page()
  tab.click("Search")
  watch_heat(tab, "Ziggy")
  run_to_the_end(tab)

  // It searches from tick 133 to tick 261. Steering's lane has its middle at 15, and Speed's at 75.
  for (y, is_shaded) in [(8.0, true), (22.0, false), (38.0, false), (78.0, true), (86.0, false)] {
    expect (color_at_tick(tab, heat, 200, y).r > 80) == is_shaded
  }

  for (tick, is_searching) in [(130, false), (135, true), (259, true), (264, false)] {
    expect (color_at_tick(tab, heat, tick, 81.0).r > 200) == is_searching
  }
}
