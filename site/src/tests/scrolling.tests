// Page tests of what's scrolled into sight.
import test_tabs { BrowserTab, becomes_true, css, open_tab, wait }
import ./helpers/screen { Screen, open_touch_screen, resize }
import ./helpers/steps { choose, play, press_keys, send, standing, text_of, type_words, words_of }

with test_tabs

const short_windows = [(844, 390), (911, 430), (1093, 500)]

fn says(screen: Screen, words: Str) -> Bool {
  text_of(screen.tab, ".caption p") == words and screen.shows(".caption p")
}

// Where the map and the panel have been scrolled to.
fn scrolled_to(screen: Screen) -> List<F64> {
  screen.tab.bounding_boxes(css(".floor, .terms")).map(box => box.y)
}

test "on a phone on its side, Hint brings its words and its ring into sight" {
  screen = open_touch_screen(size: (844, 390))
  screen.tab.scroll_by(css(".terms"), 0.0, 2000.0)
  screen.tab.tap("Hint")
  expect says(screen, "The Clerk whispers: send Pike to PAN.")
  expect screen.shows("[data-word=PAN] .hint-ring")
}

test "in a window that has room, Hint moves nothing" {
  screen = open_touch_screen(size: (1280, 800))
  before = scrolled_to(screen)
  screen.tab.tap("Hint")
  expect says(screen, "The Clerk whispers: send Pike to PAN.") and scrolled_to(screen) == before
}

test "in a wide, short window, it's seen that it's too late, and why a word is refused" {
  screen =
    open_touch_screen(size: each(short_windows), address: "/?chase=cloakroom-pin-big-ban&turns=2")
  send(screen.tab, "Pike to PEN")
  screen.tab.click("Hint")
  expect text_of(screen.tab, ".caption p > *")
    == "He can't be caught in time from here. | Go back to turn 1"
  expect screen.shows(".caption p > *")
  type_words(screen.tab, "cat")
  expect says(screen, "CAT isn't on this map.")
}

// Phones either way up, small laptops, and windows that are too short for a ring and its words.
const windows = [
  (320, 568), (568, 320), (680, 650), (844, 390), (1093, 500), (1280, 720), (320, 200), (1280, 240),
]

// Scrolls the page by this many pixels, as far as it goes.
fn scroll(screen: Screen, by: F64) { screen.tab.scroll_by(css("body"), 0.0, by) }

// The words are in sight, clear of any toast, and so is their ring if there's room for both.
fn check_answer(screen: Screen, start: Str) {
  expect text_of(screen.tab, ".caption p").starts_with(start)
    and screen.shows(".caption p, .caption p *")
  words = screen.tab.bounding_box(css(".caption p"))
  if screen.tab.count(css(".toast")) > 0 {
    expect not screen.tab.bounding_box(css(".toast")).overlaps(words)
  }

  if start.starts_with("The Clerk") {
    has_room = words.y + words.height - screen.tab.bounding_box(css(".hint-ring")).y
      < F64(screen.height) - 1.0
    expect screen.shows(".hint-ring") or not has_room
  }
}

test "in any window, and wherever it was scrolled to, every answer is brought into sight" {
  set_time_limit(180s)

  // The hint in this chase is on the top row of the largest map.
  screen = open_touch_screen(size: each(windows), address: "/?chase=cellars-ham-beg-him&turns=2")
  tab = screen.tab
  tab.set_reduced_motion(true)
  for (keys, target, answer) in [
    ("!", "", "The Clerk whispers: send Pike to HIM."),
    ("", "Hint", "The Clerk whispers: send Pike to HIM."),
    ("h i enter", "", "That isn't a three-letter word."),
    ("b e g enter", "", "Mace is already on BEG."),
    ("", "[data-word=RIM]", "RIM is more than one letter from HAM and from BEG."),
  ] {
    // The second time, it's the same answer again.
    for by in [-2000.0, 2000.0] {
      scroll(screen, by)
      press_keys(tab, keys)
      if not target.is_empty() {
        tab.tap(if target == "Hint" { target } else { css(target) })
      }

      check_answer(screen, answer)
    }
  }

  send(tab, "Mace to PEG")
  for by in [-2000.0, 2000.0] {
    scroll(screen, by)
    tab.press("!")
    check_answer(screen, "He can't be caught in time from here.")
  }

  // Another tab loses the chase, so catching up brings a verdict too.
  send(open_tab("/"), "Mace to BEG")
  scroll(screen, -2000.0)
  tab.press("!")
  expect tab.is_visible("He got away!")
  check_answer(screen, "This tab has caught up")
}

test "wherever Hint's answer is already in sight, asking again moves nothing" {
  set_time_limit(120s)

  screen = open_touch_screen(size: each((320, 568), (568, 320), (844, 390)))
  screen.tab.press("!")
  scroll(screen, -2000.0)
  var stills = 0
  for _ in 0..12 {
    scroll(screen, 40.0)
    if not screen.shows(".caption p, .hint-ring") { continue }
    before = scrolled_to(screen)
    screen.tab.press("!")
    expect scrolled_to(screen) == before
    stills += 1
  }

  expect stills >= 3
}

test "an answer isn't left under a toast" {
  screen = open_touch_screen(
    size: each((360, 480), (568, 320), (844, 390)),
    address: "/?chase=cloakroom-pin-big-ban&turns=1",
  )
  screen.tab.press("!")
  expect screen.tab.count(css(".toast")) == 1
  check_answer(screen, "The Clerk whispers")
}

// Whether the title and the terms are in the window, and haven't been scrolled out of the panel.
fn shows_terms(screen: Screen) -> Bool {
  is_beside_the_map = screen.width > 832
  screen.shows(".terms h2, .promise")
    and (not is_beside_the_map
      or screen.tab.bounding_box(css(".terms")).y >= screen.tab.bounding_box(css("aside")).y)
}

test "in a wide, short window, today's chase opens with its title and its terms in sight" {
  screen = open_touch_screen(size: each(short_windows))
  screen.tab.scroll_by(css(".terms"), 0.0, 2000.0)
  expect not shows_terms(screen)
  screen.tab.tap("Today's chase")
  expect text_of(screen.tab, ".terms h2, .promise")
    == "The Chase of Mar 1, 2027 | Catch him within 8 turns. It can be done in 6."
  expect shows_terms(screen)
}

type Way = todays | surprise | from_the_journal | picked_up | the_same_again | next_chase

test "in any window, however a chase is begun and whatever was scrolled, its terms are in sight" {
  set_time_limit(180s)

  // The next chase is under way too, so it's picked up just as a verdict goes.
  screen = open_touch_screen(size: each(windows), address: "/?chase=cloakroom-bin-pig-pan")
  tab = screen.tab
  tab.set_reduced_motion(true)
  send(tab, "Pike to BAN")
  choose(tab, "Cloakroom", "A Modest Refusal")
  send(tab, "Pike to PAN")
  for way in Way.all {
    if way == :next_chase {
      send(tab, "Pike to BAN")
      wait(3s)
    }

    // The first turn of the wheel moves the panel if it can, and the second the page.
    tab.scroll_by(css(".tools"), 0.0, 2000.0)
    scroll(screen, 2000.0)
    match way {
      :todays => tab.tap("Today's chase")
      :picked_up | :the_same_again => choose(tab, "Cloakroom", "A Modest Refusal")
      :surprise => for button in ["All chases", "Surprise me in the Library"] { tab.tap(button) }
      :from_the_journal => for button in ["Journal", "Play Mar 1"] { tab.tap(button) }
      :next_chase => tab.tap("Next chase")
    }

    expect shows_terms(screen)
  }

  expect tab.is_visible("Just Fetching My Hat")
}

test "a chase that's picked up shows its map too if there's room, and a lost one shows its verdict" {
  set_time_limit(120s)

  screen = open_touch_screen(size: each((390, 664), (844, 390)))
  screen.tab.set_reduced_motion(true)
  send(screen.tab, "Pike to PEN")
  choose(screen.tab, "Cloakroom", "A Modest Refusal")
  expect shows_terms(screen) and screen.shows(".stage") == (screen.height == 664)
  send(screen.tab, "Mace to BEG, Mace to BIG, Mace to BEG")
  screen.tab.tap("Today's chase")
  choose(screen.tab, "Cloakroom", "A Modest Refusal")
  expect screen.shows(".verdict")
}

test "on a phone, the next chase starts with its terms and its map in sight" {
  tab = open_tab("/")
  screen = resize(tab, (390, 664))
  play(tab, "PAN BAN")
  wait(3s)
  tab.click("Next chase")
  expect screen.shows(".terms, .floor")
}

test "in a narrow window, a typed word's move is made in sight" {
  tab = open_tab("/")
  screen = resize(tab, (680, 650))
  type_words(tab, "pen")
  expect standing(tab) == "PEN BIG BAN" and screen.shows(".floor")
}

// Each step starts from the foot of the page, where the last one could have left it.
test "in one column, whatever a key or the end of a chase has changed is brought into sight" {
  set_time_limit(120s)

  tab = open_tab("/")
  screen = resize(tab, each((320, 568), (390, 664), (680, 650)))
  tab.set_reduced_motion(true)
  (board, verdict) = (".floor, .caption", ".verdict, #speaker")
  for (keys, changed) in [
    ("z z z enter", board),
    ("!", ".hint-ring, .caption p"),
    ("2", board),
    ("p e n enter", board),
    ("ctrl+z", board),
    ("p e n enter", board),
    ("b e g enter", board),
    ("b i g enter", board),
    ("b e g enter", ".verdict"),
    ("enter", board),
    ("ctrl+z", board),
    ("p a n enter", board),
    ("b a n enter", verdict),
    ("ctrl+z", board),
    ("b a n enter", verdict),
    ("enter", "h1, .terms"),
  ] {
    scroll(screen, 2000.0)
    press_keys(tab, keys)
    wait(3s)
    expect screen.shows(changed)
  }

  expect tab.is_visible("Just Fetching My Hat")
}

fn shows_turn(tab: BrowserTab, turn: Int) -> Bool {
  (record, line) =
    (tab.bounding_box(css(".record")), tab.bounding_box(css(".record li:nth-child({turn})")))
  line.y > record.y - 1.0 and line.y + line.height < record.y + record.height + 1.0
}

test "Tab reaches a Hansard that has turns, and the keys scroll a long one back to its first" {
  set_time_limit(120s)

  tab = open_tab("/?chase=cellars-hog-him-big")
  tab.resize(1280, 720)
  expect tab.attribute(css(".record"), "tabindex") is none
  for _ in 0..12 {
    tab.click("Hint")
    play(tab, words_of(tab, ".room:has(.hint-ring)"))
    expect tab.attribute(css(".record"), "tabindex") == "0"
  }

  tab.press_in("Hint", "tab")
  expect tab.count(css(".record:focus-visible")) == 1
  expect shows_turn(tab, 12) and not shows_turn(tab, 1)
  tab.press("home")
  expect becomes_true(5s, () => shows_turn(tab, 1))
  choose(tab, "Cellars", "The Filibuster")
  expect shows_turn(tab, 12)
}
