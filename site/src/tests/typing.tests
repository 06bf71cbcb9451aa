// Page tests of playing by the keyboard, and of words that are sent before he has replied.
import random
import test_tabs { css, open_tab, wait }
import ./helpers/steps {
  choose, honors, play, position, standing, text_of, three_stars, type_words, words_of,
}

with test_tabs

test "a typed word moves an usher, and each kind of mistake is explained" {
  tab = open_tab("/")
  for (word, reason) in [
    ("pi", "That isn't a three-letter word."),
    ("pint", "That isn't a three-letter word."),
    ("pit", "PIT isn't on this map."),
    ("big", "Mace is already on BIG."),
    ("ban", "BAN is more than one letter from PIN and from BIG."),
  ] {
    type_words(tab, word)
    expect text_of(tab, ".caption p") == reason and standing(tab) == "PIN BIG BAN"
  }

  tab.type("Type a word", " Pen ")
  tab.press("enter")
  expect standing(tab) == "PEN BIG BAN" and tab.value("Type a word") == ""

  // A word that's sent before he has replied is played too.
  type_words(tab, "beg")
  wait(600ms)
  expect standing(tab) == "PEN BEG TAN" and tab.value("Type a word") == ""
}

test "a whole chase can be played from the keyboard, without first finding the field" {
  tab = open_tab("/")
  tab.press("2")
  type_words(tab, "bin")
  wait(600ms)
  expect standing(tab) == "PIN BIN BAG"
  tab.press("ctrl+z")
  tab.press("!")
  expect tab.is_focused("Type a word") and tab.value("Type a word") == ""
  expect tab.is_visible("The Clerk whispers: send Pike to PAN.")
  for word in ["pan", "ban"] {
    type_words(tab, word)
    wait(3s)
  }

  tab.press("enter")
  expect tab.is_visible("Just Fetching My Hat")
}

test "the keyboard previews a move too, for as long as its letter has the focus" {
  tab = open_tab("/")
  tab.press_in("Mace", "shift+tab")
  expect tab.is_focused("Pike to PIG") and words_of(tab, ".open") == "TAN PAN"
  expect tab.count(css(".ghost-usher .pike")) == 1
  tab.press("tab")
  expect words_of(tab, ".open") == "TAN" and tab.count(css(".ghost-usher")) == 0
}

test "the rules open over the game, which hears no keys until they close" {
  tab = open_tab("/")
  play(tab, "PEN")
  tab.press("?")
  expect tab.is_visible("Select Mace")
  tab.press("ctrl+z")
  tab.press("escape")
  expect not tab.is_visible("Select Mace") and standing(tab) == "PEN BIG TAN"
}

test "a word that was half typed in one chase doesn't spoil the first order of the next" {
  tab = open_tab("/")
  tab.type("Type a word", "be")
  choose(tab, "Tea Room", "One More Cup")
  type_words(tab, "hot")
  expect standing(tab) == "SAP HOT HIT"
}

test "three words that are typed quickly are all played" {
  tab = open_tab("/?chase=tearoom-sap-pot-hit")
  type_words(tab, "hot sip hip", pause: 100ms)
  expect honors(tab) == three_stars and tab.is_visible("You caught him on HIP in 3 turns.")
}

test "a word that's typed quickly is refused for its own fault" {
  tab = open_tab("/?chase=tearoom-sap-pot-hit")
  type_words(tab, "hot cat", pause: 100ms)
  expect position(tab) == "SAP HOT HIP, 4 turns left" and tab.value("Type a word") == ""
  expect text_of(tab, ".caption") == "CAT isn't on this map."
}

test "whatever words are sent, and however soon, it goes as it does for someone who waits" {
  set_time_limit(120s)

  var rng = random.stream(each(0..3), 0)
  link = each("/?chase=cloakroom-pin-big-ban", "/?chase=tearoom-sap-pot-hit&turns=9")
  (hasty, patient) = (open_tab(link), open_tab(link, browser: "patient"))

  // The tabs share a clock, so the patient player goes first, until the chase is over.
  var words = List<Text>(), answers = List<Text>()
  while patient.is_enabled("Hint") {
    pool = if rng.below(3) > 0 {
      words_of(patient, ".reachable")
    } else {
      "{words_of(patient, ".manned")} {words_of(patient, ".room.speaker")} CAT AT"
    }

    word = (rng.choice(pool.words().list()) else panic("there's always a word")).lower_ascii()
    type_words(patient, word)
    answers.push(text_of(patient, ".turns-left, .order, .refusal, .usher.selected .name"))
    words.push(word)
    wait(3s)
  }

  for at, word in words {
    type_words(hasty, word, by_button: rng.below(4) == 0)
    expect text_of(hasty, ".turns-left, .order, .refusal, .usher.selected .name") == answers[at]
    expect hasty.value("Type a word") == ""
    wait(Duration.from_ms(rng.below(500)))
  }

  wait(3s)
  expect hasty.screen() == patient.screen()
}

test "a word that follows the last turn does nothing, and isn't left to spoil the next" {
  (words, scene, before_the_end) = each(
    ("pan ban", "seizing", "PAN BIG BAN, 3 turns left"),
    ("pen beg big beg", "replying", "PEN BIG TAN, 1 turn left"),
  )
  tab = open_tab("/")
  type_words(tab, words)
  ended = tab.screen()
  type_words(tab, "pin cat")
  expect tab.screen() == ended and tab.count(css("#speaker.in-{scene}")) == 1
  tab.press("ctrl+z")
  expect position(tab) == before_the_end and tab.value("Type a word") == ""
}
