// Steps and readings that the page tests share.
import test_tabs { BrowserTab, css, wait }

pub fn click_word(tab: BrowserTab, word: Str) { tab.click(css(".room[data-word={word}]")) }

// Clicks each word on the map, and waits for the speaker's reply.
pub fn play(tab: BrowserTab, words: Str) {
  for word in words.words() {
    click_word(tab, word)
    wait(600ms)
  }
}

// Gives each order, such as "Pike to PAN", by the usher's card.
pub fn send(tab: BrowserTab, orders: Str) {
  for order in orders.split(',') {
    tab.click(order.trim())
    wait(600ms)
  }
}

// Presses each of the keys, such as "2 ctrl+z", wherever the focus is.
pub fn press_keys(tab: BrowserTab, keys: Str, pause: Duration = 0ms) {
  for key in keys.words() {
    tab.press(key)
    if pause > 0ms { wait(pause) }
  }
}

// Types each word and sends it, without waiting for a reply. It adds to whatever is in the field,
// as a person's typing does. `pause` follows each key.
pub fn type_words(tab: BrowserTab, words: Str, pause: Duration = 0ms, by_button: Bool = false) {
  for word in words.words() {
    press_keys(tab, word.chars.map(letter => "{letter}").join(" "), pause: pause)
    if by_button { tab.click("Send") } else { press_keys(tab, "enter", pause: pause) }
  }
}

pub fn words_of(tab: BrowserTab, rooms: Str) -> Text { tab.texts(css("{rooms} text")).join(" ") }

// Pike's word, Mace's and the speaker's, as the map shows them.
pub fn standing(tab: BrowserTab) -> Text {
  "{words_of(tab, ".manned.pike")} {words_of(tab, ".manned.mace")} {words_of(tab, ".room.speaker")}"
}

pub fn text_of(tab: BrowserTab, selector: Str) -> Text { tab.texts(css(selector)).join(" | ") }

pub fn choose(tab: BrowserTab, place: Str, title: Str) {
  tab.click("All chases")
  tab.click(place)
  tab.click(css(".offer b", text: title))
}

// Does as the Clerk says, for as long as he has anything to say. It returns the turns that took.
pub fn follow_hints(tab: BrowserTab) -> Int {
  var turns = 0
  while not tab.is_disabled("Hint") {
    tab.click("Hint")
    play(tab, words_of(tab, ".room:has(.hint-ring)"))
    turns += 1
    expect turns < 20
  }

  turns
}

pub fn position(tab: BrowserTab) -> Text { "{standing(tab)}, {text_of(tab, ".turns-left")}" }

// What the toasts say, with the latest first, and without the crosses that close them.
pub fn warnings(tab: BrowserTab) -> Text { text_of(tab, ".toast").replace(" ×", "") }

pub fn terms(tab: BrowserTab) -> Text { text_of(tab, ".terms h2, .promise strong") }

// Presses a button that copies a link to this page, and gives the link from its path on.
pub fn copy_link(tab: BrowserTab, button: Str) -> Text {
  tab.click(button)
  link = tab.copied() else panic("nothing was copied")
  expect link.starts_with("http")
  "/{link.cut_last('/').1 else panic("{link} has no path")}"
}

pub fn honors(tab: BrowserTab) -> Text {
  wait(3s)
  text_of(tab, ".earned .honor")
}

// What the order paper says is under way in a place.
pub fn under_way(tab: BrowserTab, place: Str) -> Text {
  tab.click("All chases")
  tab.click(place)
  marked = text_of(tab, "dialog li:has(.played) .about > *")
  tab.press("escape")
  marked
}

// The address of the chase that the tests link to most.
pub const one_more_cup = "/?chase=tearoom-sap-pot-hit"

pub const two_stars = "Caught in time | In the fewest turns"
pub const three_stars = "Caught in time | In the fewest turns | Without a hint"
