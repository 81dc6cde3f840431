// What the page tests do again and again.
import test_tabs { BrowserTab, css, open_blank_tab, open_tab }

pub fn open_page(address: Str = "/") -> BrowserTab {
  tab = open_tab(address)
  tab.set_frame_rate(5)
  tab
}

// Opens the page in a browser that has already saved this text.
pub fn open_with_saved(key: Str, text: Str) -> BrowserTab {
  tab = open_blank_tab()
  tab.store(:local, key, text)
  tab.visit("/")
  tab.set_frame_rate(5)
  tab
}

pub fn text_of(tab: BrowserTab, selector: Str) -> Text { tab.texts(css(selector)).join(" | ") }

// Releases the cheetah, and drags the replay to its end.
pub fn run_to_the_end(tab: BrowserTab) {
  tab.click("Release the cheetah")
  tab.press_in("Replay time", "end")
}

pub fn watch_heat(tab: BrowserTab, name: Str) { tab.click(css("[role=tab] b", text: name)) }

pub fn add_wire(tab: BrowserTab, signal: Str, motor: Str) {
  tab.click(signal)
  tab.click(motor)
}

pub fn try_click(tab: BrowserTab, label: Str) -> Bool {
  if not tab.is_visible(label) or tab.is_disabled(label) { return false }
  tab.click(label)
  true
}

pub fn wires_of(tab: BrowserTab) -> List<Text> { tab.texts(css(".wires button")) }

pub const champion_link =
  "/?wires=bearing.steering.120.3~drift.steering.140.5~drift.tail.150.5~size.speed.50.2"

// The page on its herd tab, with the cheetah that tags five of them still at its mark.
pub fn open_herd() -> BrowserTab {
  tab = open_page("{champion_link}~off_center.speed.-100.5")
  watch_heat(tab, "The herd")
  tab
}

// It tags three in the heats, and with Search on it tags Fibber too.
pub const tail_flicker_link = "/?wires=bearing.steering.100.5~drift.steering.100.5~drift.tail.100.5"

// It tags all six in the heats, and the whole herd.
pub const readme_link = "/?wires=locked_on~bearing.steering.110.5~drift.steering.120.2"
  + "~drift.tail.170.3~size.speed.30.4~off_center.speed.-20.4"
