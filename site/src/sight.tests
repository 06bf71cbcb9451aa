// Page tests of what's scrolled into sight.
import test_tabs { BrowserTab, css, open_blank_tab, wait }
import ./steps { send, text_of }

with test_tabs

data Screen { tab: BrowserTab, width: Int, height: Int }

const short_windows = [(844, 390), (911, 430), (1093, 500)]

fn Screen.new(size: (Int, Int), address: Str = "/") -> Screen {
  (width, height) = size
  tab = open_blank_tab()
  tab.add_touch_screen()
  tab.resize(width, height)
  tab.visit(address)
  Screen { tab, width, height }
}

// Whether all of each match is in the window, to the nearest pixel.
fn Screen.shows(self, selector: Str) -> Bool {
  @tab.bounding_boxes(css(selector)).all(box => {
    box.x > -1.0
      and box.x + box.width < F64(@width) + 1.0
      and box.y > -1.0
      and box.y + box.height < F64(@height) + 1.0
  })
}

fn Screen.says(self, words: Str) -> Bool {
  text_of(@tab, ".caption p") == words and @shows(".caption p")
}

// Where the map and the panel have been scrolled to.
fn Screen.place(self) -> List<F64> { @tab.bounding_boxes(css(".floor, .terms")).map(box => box.y) }

fn Screen.press(self, keys: Str) {
  for key in keys.words() { @tab.press(key) }
}

test "on a phone on its side, Hint brings its words and its ring into sight" {
  screen = Screen((844, 390))
  screen.tab.scroll_by(css(".terms"), 0.0, 2000.0)
  screen.tab.tap("Hint")
  expect screen.says("The Clerk whispers: send Pike to PAN.")
  expect screen.shows("[data-word=PAN] .hint-ring")
}

test "in a window that has room, Hint moves nothing" {
  screen = Screen((1280, 800))
  before = screen.place()
  screen.tab.tap("Hint")
  expect screen.says("The Clerk whispers: send Pike to PAN.") and screen.place() == before
}

test "in a wide, short window, it's seen that it's too late, and why a word is refused" {
  screen = Screen(each(short_windows), "/?chase=cloakroom-pin-big-ban&turns=2")
  send(screen.tab, "Pike to PEN")
  screen.tab.click("Hint")
  expect text_of(screen.tab, ".caption p > *")
    == "He can't be caught in time from here. | Go back to turn 1"
  expect screen.shows(".caption p > *")
  screen.press("c a t enter")
  expect screen.says("CAT isn't on this map.")
}
