// Page tests of what's scrolled into sight.
import test_tabs { BrowserTab, css, open_blank_tab, open_tab, wait }
import ./helpers/steps { choose, press_keys, send, text_of, type_words }

with test_tabs

data Screen { tab: BrowserTab, width: Int, height: Int }

const short_windows = [(844, 390), (911, 430), (1093, 500)]

fn Screen.new(size: (Int, Int), address: Str = "/") -> Screen {
  (width, height) = size
  tab = open_blank_tab()
  tab.add_touch_screen()
  tab.resize(width, height)
  tab.visit(address)
  Screen { tab, width, height }
}

// Whether all of each match is in the window, to the nearest pixel.
fn Screen.shows(self, selector: Str) -> Bool {
  @tab.bounding_boxes(css(selector)).all(box => {
    box.x > -1.0
      and box.x + box.width < F64(@width) + 1.0
      and box.y > -1.0
      and box.y + box.height < F64(@height) + 1.0
  })
}

fn Screen.says(self, words: Str) -> Bool {
  text_of(@tab, ".caption p") == words and @shows(".caption p")
}

// Where the map and the panel have been scrolled to.
fn Screen.place(self) -> List<F64> { @tab.bounding_boxes(css(".floor, .terms")).map(box => box.y) }

test "on a phone on its side, Hint brings its words and its ring into sight" {
  screen = Screen((844, 390))
  screen.tab.scroll_by(css(".terms"), 0.0, 2000.0)
  screen.tab.tap("Hint")
  expect screen.says("The Clerk whispers: send Pike to PAN.")
  expect screen.shows("[data-word=PAN] .hint-ring")
}

test "in a window that has room, Hint moves nothing" {
  screen = Screen((1280, 800))
  before = screen.place()
  screen.tab.tap("Hint")
  expect screen.says("The Clerk whispers: send Pike to PAN.") and screen.place() == before
}

test "in a wide, short window, it's seen that it's too late, and why a word is refused" {
  screen = Screen(each(short_windows), "/?chase=cloakroom-pin-big-ban&turns=2")
  send(screen.tab, "Pike to PEN")
  screen.tab.click("Hint")
  expect text_of(screen.tab, ".caption p > *")
    == "He can't be caught in time from here. | Go back to turn 1"
  expect screen.shows(".caption p > *")
  type_words(screen.tab, "cat")
  expect screen.says("CAT isn't on this map.")
}

// Phones either way up, small laptops, and windows that are too short for a ring and its words.
const windows = [
  (320, 568), (568, 320), (680, 650), (844, 390), (1093, 500), (1280, 720), (320, 200), (1280, 240),
]

// Scrolls the page by this many pixels, as far as it goes.
fn Screen.scroll(self, by: F64) { @tab.scroll_by(css("body"), 0.0, by) }

// The words are in sight, clear of any toast, and so is their ring if there's room for both.
fn Screen.check_answer(self, start: Str) {
  expect text_of(@tab, ".caption p").starts_with(start) and @shows(".caption p, .caption p *")
  words = @tab.bounding_box(css(".caption p"))
  if @tab.count(css(".toast")) > 0 { expect not @tab.bounding_box(css(".toast")).overlaps(words) }
  if start.starts_with("The Clerk") {
    has_room = words.y + words.height - @tab.bounding_box(css(".hint-ring")).y < F64(@height) - 1.0
    expect @shows(".hint-ring") or not has_room
  }
}

test "in any window, and wherever it was scrolled to, every answer is brought into sight" {
  set_time_limit(180s)

  // The hint in this chase is on the top row of the largest map.
  screen = Screen(each(windows), "/?chase=cellars-ham-beg-him&turns=2")
  tab = screen.tab
  tab.set_reduced_motion(true)
  for (keys, target, answer) in [
    ("!", "", "The Clerk whispers: send Pike to HIM."),
    ("", "Hint", "The Clerk whispers: send Pike to HIM."),
    ("h i enter", "", "That isn't a three-letter word."),
    ("b e g enter", "", "Mace is already on BEG."),
    ("", "[data-word=RIM]", "RIM is more than one letter from HAM and from BEG."),
  ] {
    // The second time, it's the same answer again.
    for by in [-2000.0, 2000.0] {
      screen.scroll(by)
      press_keys(tab, keys)
      if not target.is_empty() {
        tab.tap(if target == "Hint" { target } else { css(target) })
      }

      screen.check_answer(answer)
    }
  }

  send(tab, "Mace to PEG")
  for by in [-2000.0, 2000.0] {
    screen.scroll(by)
    tab.press("!")
    screen.check_answer("He can't be caught in time from here.")
  }

  // Another tab loses the chase, so catching up brings a verdict too.
  send(open_tab("/"), "Mace to BEG")
  screen.scroll(-2000.0)
  tab.press("!")
  expect tab.is_visible("He got away!")
  screen.check_answer("This tab has caught up")
}

test "wherever Hint's answer is already in sight, asking again moves nothing" {
  set_time_limit(120s)

  screen = Screen(each((320, 568), (568, 320), (844, 390)))
  screen.tab.press("!")
  screen.scroll(-2000.0)
  var stills = 0
  for _ in 0..12 {
    screen.scroll(40.0)
    if not screen.shows(".caption p, .hint-ring") { continue }
    before = screen.place()
    screen.tab.press("!")
    expect screen.place() == before
    stills += 1
  }

  expect stills >= 3
}

test "an answer isn't left under a toast" {
  screen = Screen(each((360, 480), (568, 320), (844, 390)), "/?chase=cloakroom-pin-big-ban&turns=1")
  screen.tab.press("!")
  expect screen.tab.count(css(".toast")) == 1
  screen.check_answer("The Clerk whispers")
}

// Whether the title and the terms are in the window, and haven't been scrolled out of the panel.
fn Screen.shows_terms(self) -> Bool {
  is_beside_the_map = @width > 832
  @shows(".terms h2, .promise")
    and (not is_beside_the_map
      or @tab.bounding_box(css(".terms")).y >= @tab.bounding_box(css("aside")).y)
}

test "in a wide, short window, today's chase opens with its title and its terms in sight" {
  screen = Screen(each(short_windows))
  screen.tab.scroll_by(css(".terms"), 0.0, 2000.0)
  expect not screen.shows_terms()
  screen.tab.tap("Today's chase")
  expect text_of(screen.tab, ".terms h2, .promise")
    == "The Chase of Mar 1, 2027 | Catch him within 8 turns. It can be done in 6."
  expect screen.shows_terms()
}

type Way = todays | surprise | from_the_journal | picked_up | the_same_again | next_chase

test "in any window, however a chase is begun and whatever was scrolled, its terms are in sight" {
  set_time_limit(180s)

  // The next chase is under way too, so it's picked up just as a verdict goes.
  screen = Screen(each(windows), address: "/?chase=cloakroom-bin-pig-pan")
  tab = screen.tab
  tab.set_reduced_motion(true)
  send(tab, "Pike to BAN")
  choose(tab, "Cloakroom", "A Modest Refusal")
  send(tab, "Pike to PAN")
  for way in Way.all {
    if way == :next_chase {
      send(tab, "Pike to BAN")
      wait(3s)
    }

    // The first turn of the wheel moves the panel if it can, and the second the page.
    tab.scroll_by(css(".tools"), 0.0, 2000.0)
    screen.scroll(2000.0)
    match way {
      :todays => tab.tap("Today's chase")
      :picked_up | :the_same_again => choose(tab, "Cloakroom", "A Modest Refusal")
      :surprise => for button in ["All chases", "Surprise me in the Library"] { tab.tap(button) }
      :from_the_journal => for button in ["Journal", "Play Mar 1"] { tab.tap(button) }
      :next_chase => tab.tap("Next chase")
    }

    expect screen.shows_terms()
  }

  expect tab.is_visible("Just Fetching My Hat")
}

test "a chase that's picked up shows its map too if there's room, and a lost one shows its verdict" {
  set_time_limit(120s)

  screen = Screen(each((390, 664), (844, 390)))
  screen.tab.set_reduced_motion(true)
  send(screen.tab, "Pike to PEN")
  choose(screen.tab, "Cloakroom", "A Modest Refusal")
  expect screen.shows_terms() and screen.shows(".stage") == (screen.height == 664)
  send(screen.tab, "Mace to BEG, Mace to BIG, Mace to BEG")
  screen.tab.tap("Today's chase")
  choose(screen.tab, "Cloakroom", "A Modest Refusal")
  expect screen.shows(".verdict")
}
