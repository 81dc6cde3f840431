// What the page tests do again and again.
import test_tabs { BrowserTab, css, open_blank_tab }
import ./rules/helpers {
  champion_blueprint, herder_blueprint, readme_blueprint, tail_flicker_blueprint,
}

// Tabs share their storage unless they're in different browsers.
pub fn open_page(address: Str = "/", browser: Str = "tab") -> BrowserTab {
  open_prepared(address, browser, _ => {})
}

// Opens the page in a browser that has already saved these texts under these keys.
pub fn open_with_saved(saves: [(Str, Str)], address: Str = "/") -> BrowserTab {
  open_prepared(address, "tab", tab => {
    for (key, text) in saves { tab.store(:local, key, text) }
  })
}

pub fn open_phone(width: Int = 390, height: Int = 800) -> BrowserTab {
  open_prepared("/", "tab", tab => {
    tab.add_touch_screen()
    tab.resize(width, height)
  })
}

// Every frame has to be run, so a low rate keeps the tests quick.
fn open_prepared(address: Str, browser: Str, prepare: fn(BrowserTab)) -> BrowserTab {
  tab = open_blank_tab(browser: browser)
  prepare(tab)
  tab.visit(address)
  tab.set_frame_rate(5)
  tab
}

// Presses Share, and returns what it copied.
pub fn share(tab: BrowserTab) -> Text {
  tab.click("Share")
  tab.copied() else panic("a link should be copied")
}

// Opens a shared link in somebody else's browser.
pub fn open_as_friend(link: Str) -> BrowserTab {
  query = link.cut('?').1 else panic("the link should have a wiring")
  open_page("/?{query}", browser: "friend")
}

pub fn text_of(tab: BrowserTab, selector: Str) -> Text { tab.texts(css(selector)).join(" | ") }

// Releases the cheetah, and drags the replay to its end.
pub fn run_to_the_end(tab: BrowserTab) {
  tab.click("Release the cheetah")
  tab.press_in("Replay time", "end")
}

pub fn watch_heat(tab: BrowserTab, name: Str) { tab.click(css("[role=tab] b", text: name)) }

pub fn add_wire(tab: BrowserTab, signal: Str, motor: Str) {
  tab.click(signal)
  tab.click(motor)
}

pub fn try_click(tab: BrowserTab, label: Str) -> Bool {
  if not tab.is_visible(label) or tab.is_disabled(label) { return false }
  tab.click(label)
  true
}

pub fn wires_of(tab: BrowserTab) -> List<Text> { tab.texts(css(".wires button")) }

// The cells under one of the logbook's headings, from the top row down.
pub fn logbook_column(tab: BrowserTab, heading: Str) -> List<Text> {
  at = tab.texts(css("#logbook th")).find_where(it => it == heading)
    else panic("the logbook should have that heading")
  tab.texts(css("#logbook td:nth-child({at + 1})"))
}

// What the board shows at the terminal with this name.
pub fn reading_at(tab: BrowserTab, terminal: Str) -> Text {
  [reading] = tab.texts(css(".terminal[aria-label='{terminal}'] .reading"))
    else panic("the board should have one such terminal")
  reading
}

pub const champion_link = "/?wires={champion_blueprint}"
pub const tail_flicker_link = "/?wires={tail_flicker_blueprint}"
pub const readme_link = "/?wires={readme_blueprint}"

// The page on its herd tab, with the cheetah that tags five of them still at its mark.
pub fn open_herd() -> BrowserTab {
  tab = open_page("/?wires={herder_blueprint}")
  watch_heat(tab, "The herd")
  tab
}
