// Two tabs that hear late of each other.
import test_tabs { BrowserTab }
import ./player { open_page, run_to_the_end }

// Each of a browser's tabs works on its own copy of what's stored, and a busy one hears late of the
// others' writes. So these two tabs are in separate browsers, and hear only at `catch_up`.
pub data Lagging { tabs: List<BrowserTab>, copies: List<Map<Text, Text>>, stored: Map<Text, Text> }

pub fn browser_of(at: Int) -> Text { "copy {at}" }

// The first cheetah has been run, and is on both boards.
pub fn Lagging.new() -> Lagging {
  tabs = List.filled_by(2, at => open_page(browser: browser_of(at)))
  var pair = Lagging { tabs, copies: [Map(), Map()], stored: Map() }
  run_to_the_end(pair.tabs[0])
  pair.catch_up()
  pair
}

fn differences(one: Map<Text, Text>, other: Map<Text, Text>) -> List<Text> {
  (one.keys() + other.keys().filter(it => not one.has(it))).filter(
    it => one.get(it) != other.get(it)
  )
}

// Takes in what a tab has written. The last write to a key wins.
pub fn Lagging.collect(edit self, at: Int) {
  tab = copy @tabs[at]
  now = Map.of(tab.stored_keys(:local), key => (copy key, tab.stored(:local, key) else ""))
  for key in differences(@copies[at], now) {
    if now.get(key) is some(text) { @stored[key] = text } else { _ = @stored.swap_remove(key) }
  }

  @copies[at] = now
}

// A tab may write again at what it hears, but the two have to settle.
pub fn Lagging.catch_up(edit self) {
  for at in 0..2 { @collect(at) }
  for turn in 0..8 {
    at = turn % 2
    unheard = differences(@copies[at], @stored)
    if unheard.is_empty() { continue }
    for key in unheard.sorted() {
      @tabs[at].store(:local, key, @stored.get(key).map(it => it[..]))
    }

    @copies[at] = @stored
    @collect(at)
  }

  expect @copies.all(it => differences(it, @stored).is_empty())
}
