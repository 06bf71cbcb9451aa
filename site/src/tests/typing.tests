// Page tests of words that are sent before he has replied.
import random
import test_tabs { BrowserTab, css, open_tab, wait }
import ./helpers/steps { honors, position, text_of, three_stars, words_of }

with test_tabs

// Types each word and Enter, at ten keys a second.
fn type_quickly(tab: BrowserTab, words: Str) {
  for word in words.words() {
    for key in word.chars.map(letter => "{letter}") + ["enter"] {
      tab.press(key)
      wait(100ms)
    }
  }
}

test "three words that are typed quickly are all played" {
  tab = open_tab("/?chase=tearoom-sap-pot-hit")
  type_quickly(tab, "hot sip hip")
  expect honors(tab) == three_stars and tab.is_visible("You caught him on HIP in 3 turns.")
}

test "a word that's typed quickly is refused for its own fault" {
  tab = open_tab("/?chase=tearoom-sap-pot-hit")
  type_quickly(tab, "hot cat")
  expect position(tab) == "SAP HOT HIP, 4 turns left" and tab.value("Type a word") == ""
  expect text_of(tab, ".caption") == "CAT isn't on this map."
}

// It adds to whatever is in the field, as a person's typing does.
fn send_word(tab: BrowserTab, word: Str, by_button: Bool = false) {
  for letter in word.lower_ascii().chars { tab.press("{letter}") }
  if by_button { tab.click("Send") } else { tab.press("enter") }
}

test "whatever words are sent, and however soon, it goes as it does for someone who waits" {
  set_time_limit(120s)

  var rng = random.stream(each(0..3), 0)
  link = each("/?chase=cloakroom-pin-big-ban", "/?chase=tearoom-sap-pot-hit&turns=9")
  (hasty, patient) = (open_tab(link), open_tab(link, browser: "patient"))

  // The tabs share a clock, so the patient player goes first, until the chase is over.
  var words = List<Text>(), answers = List<Text>()
  while patient.is_enabled("Hint") {
    pool = if rng.below(3) > 0 {
      words_of(patient, ".reachable")
    } else {
      "{words_of(patient, ".manned")} {words_of(patient, ".room.speaker")} CAT AT"
    }

    word = Text(rng.choice(pool.words().list()) else panic("there's always a word"))
    send_word(patient, word)
    answers.push(text_of(patient, ".turns-left, .order, .refusal, .usher.selected .name"))
    words.push(word)
    wait(3s)
  }

  for at, word in words {
    send_word(hasty, word, by_button: rng.below(4) == 0)
    expect text_of(hasty, ".turns-left, .order, .refusal, .usher.selected .name") == answers[at]
    expect hasty.value("Type a word") == ""
    wait(Duration.from_ms(rng.below(500)))
  }

  wait(3s)
  expect hasty.screen() == patient.screen()
}

test "a word that follows the last turn does nothing, and isn't left to spoil the next" {
  (words, scene, before_the_end) = each(
    ("pan ban", "seizing", "PAN BIG BAN, 3 turns left"),
    ("pen beg big beg", "replying", "PEN BIG TAN, 1 turn left"),
  )
  tab = open_tab("/")
  for word in words.words() { send_word(tab, word) }
  ended = tab.screen()
  for word in ["pin", "cat"] { send_word(tab, word) }
  expect tab.screen() == ended and tab.count(css("#speaker.in-{scene}")) == 1
  tab.press("ctrl+z")
  expect position(tab) == before_the_end and tab.value("Type a word") == ""
}
