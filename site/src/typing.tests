// Page tests of words that are sent before he has replied.
import test_tabs { BrowserTab, css, open_tab, wait }
import ./steps { honors, position, text_of, three_stars }

with test_tabs

// Types each word and Enter, at ten keys a second.
fn type_quickly(tab: BrowserTab, words: Str) {
  for word in words.words() {
    for key in word.chars.map(letter => "{letter}") + ["enter"] {
      tab.press(key)
      wait(100ms)
    }
  }
}

test "three words that are typed quickly are all played" {
  tab = open_tab("/?chase=tearoom-sap-pot-hit")
  type_quickly(tab, "hot sip hip")
  expect honors(tab) == three_stars and tab.is_visible("You caught him on HIP in 3 turns.")
}

test "a word that's typed quickly is refused for its own fault" {
  tab = open_tab("/?chase=tearoom-sap-pot-hit")
  type_quickly(tab, "hot cat")
  expect position(tab) == "SAP HOT HIP, 4 turns left" and tab.value("Type a word") == ""
  expect text_of(tab, ".caption") == "CAT isn't on this map."
}
