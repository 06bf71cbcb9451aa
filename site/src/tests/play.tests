// Page tests of playing one chase: moves, exits, hints, Undo and the verdict.
import test_tabs { css, open_tab, wait }
import ./helpers/steps {
  choose, click_word, honors, play, send, standing, text_of, three_stars, words_of,
}

with test_tabs

test "an usher moves first, and the speaker replies a moment later" {
  tab = open_tab("/")
  click_word(tab, "PEN")
  expect standing(tab) == "PEN BIG BAN"
  wait(600ms)
  expect standing(tab) == "PEN BIG TAN"
  expect text_of(tab, ".turns-left") == "3 turns left"
  expect tab.count(css(".pips .pike")) == 1 and tab.count(css(".pips span")) == 4
}

test "a word that both can reach goes to the selected usher, and has his color" {
  tab = open_tab("/")
  expect words_of(tab, ".reachable.pike") == "PIG PEN BIN PAN"
  expect words_of(tab, ".reachable.mace") == "BEG BAG"
  expect tab.count(css("#usher-pike .spotlight")) == 1
  click_word(tab, "BIG")
  expect tab.count(css("#usher-mace .spotlight")) == 1 and tab.count(css(".spotlight")) == 1
  expect words_of(tab, ".reachable.mace") == "BEG PIG BAG BIN"
  play(tab, "BIN")
  expect standing(tab).starts_with("PIN BIN")
}

test "a word that nobody can reach costs no turn, and the page says why" {
  tab = open_tab("/")
  play(tab, "TAG")
  expect tab.is_visible("TAG is more than one letter from PIN and from BIG.")
  expect standing(tab) == "PIN BIG BAN" and text_of(tab, ".turns-left") == "4 turns left"
  play(tab, "BEG")
  expect not tab.is_visible("TAG is more than one letter from PIN and from BIG.")
}

test "a second click before he has replied is ignored" {
  tab = open_tab("/")
  click_word(tab, "PEN")
  click_word(tab, "BEG")
  wait(1s)
  expect text_of(tab, ".turns-left") == "3 turns left"
}

test "Undo takes back one turn, even halfway through it, and Start over takes back all" {
  tab = open_tab("/")
  expect tab.is_disabled("Undo") and tab.is_disabled("Start over")
  play(tab, "PEN")
  after_one = standing(tab)
  click_word(tab, "BEG")
  tab.click("Undo")
  wait(1s)
  expect standing(tab) == after_one and text_of(tab, ".turns-left") == "3 turns left"
  play(tab, "BEG")
  tab.click("Start over")
  expect standing(tab) == "PIN BIG BAN" and text_of(tab, ".turns-left") == "4 turns left"
}

test "straight after Start over, Undo brings back the turns and the hint" {
  tab = open_tab("/")
  tab.click("Hint")
  play(tab, "PAN")
  tab.click("Start over")
  tab.click("Undo")
  expect standing(tab) == "PAN BIG BAN" and text_of(tab, ".turns-left") == "3 turns left"
  play(tab, "BAN")
  wait(3s)
  expect text_of(tab, ".earned .honor") == "Caught in time | In the fewest turns"
}

test "whatever Start over wiped comes back as it was, and is saved again" {
  (has_hint, words) = each((true, ""), (false, "PEN BEG BIG BEG"), (true, "PAN TAN BAN"))
  tab = open_tab("/")
  if has_hint { tab.click("Hint") }
  play(tab, words)
  tab.reload()
  before = tab.screen()
  tab.click("Start over")
  expect tab.is_disabled("Start over")

  // Neither selecting an usher nor a word that's refused is a move.
  play(tab, "BIG PIN TAG")
  tab.press("ctrl+z")
  expect tab.screen() == before and tab.is_enabled("Start over")
  tab.reload()
  expect tab.screen() == before and tab.is_enabled("Start over")
}

type Sequel = a_move | a_hint | the_same_chase | another_chase | a_reload

test "the chance to take back Start over ends with a move, a hint, a choice or a reload" {
  tab = open_tab("/")
  tab.click("Hint")
  play(tab, "PAN")
  tab.click("Start over")
  expect tab.is_enabled("Undo")
  match each(Sequel.all) {
    :a_move => {
      play(tab, "PEN")
      tab.click("Undo")
    }
    :a_hint => tab.click("Hint")
    :the_same_chase => choose(tab, "Cloakroom", "A Modest Refusal")
    :another_chase => {
      choose(tab, "Tea Room", "One More Cup")
      expect tab.is_disabled("Undo")
      choose(tab, "Cloakroom", "A Modest Refusal")
    }
    :a_reload => tab.reload()
  }

  expect tab.is_disabled("Undo")
  tab.press("ctrl+z")
  expect standing(tab) == "PIN BIG BAN"
}

test "the map marks his exits, and they shrink as the ushers close in" {
  tab = open_tab("/")
  expect words_of(tab, ".open") == "TAN" and words_of(tab, ".shut") == "BAG BIN PAN"
  expect text_of(tab, ".exit-count") == "1 of 4 exits open"
  expect tab.count(css(".signs .is-open")) == 1 and tab.count(css(".signs .exit-sign")) == 4
  expect tab.count(css("#speaker .wary")) == 1
  click_word(tab, "PAN")
  expect words_of(tab, ".open") == "" and words_of(tab, ".shut") == "BAG BIN TAN PAN"
  expect text_of(tab, ".exit-count") == "0 of 4 exits open"
  expect tab.count(css("#speaker .frantic")) == 1

  // He's cornered, so he stays where he is, and Pike can land on him.
  wait(600ms)
  expect standing(tab) == "PAN BIG BAN" and words_of(tab, ".speaker.reachable.pike") == "BAN"
  expect text_of(tab, ".caption") == "He's cornered! Land on BAN."
}

test "pointing at a move shows the exits that it would leave, and makes no move" {
  tab = open_tab("/")
  tab.hover(css("[data-word=PIG]"))
  expect words_of(tab, ".open") == "TAN PAN"
  expect text_of(tab, ".exit-count") == "2 of 4 exits left"
  expect tab.count(css(".ghost-usher .pike")) == 1 and standing(tab) == "PIN BIG BAN"

  // PIG is at column 5 of row 1.
  expect (tab.attribute(css(".ghost-usher"), "style") else "").contains("translate(332px, 178px)")
  tab.hover(css("h1"))
  expect words_of(tab, ".open") == "TAN" and tab.count(css(".ghost-usher")) == 0
}

test "each usher's card offers just the letters that make a listed word" {
  tab = open_tab("/")
  expect text_of(tab, ".usher.pike .letter") == "P | I | N"
  expect text_of(tab, ".usher.pike .wheel:nth-child(1) .choice") == "B"
  expect text_of(tab, ".usher.pike .wheel:nth-child(2) .choice") == "E | A"
  expect text_of(tab, ".usher.pike .wheel:nth-child(3) .choice") == "G"

  // Pike is selected and could go there too, but this is Mace's letter.
  tab.click("Mace to BIN")
  wait(600ms)
  expect standing(tab) == "PIN BIN BAG"
  expect text_of(tab, ".usher.pike .choice") == "E | A | G"
}

test "Hansard records each turn, and holds back a reply until it's made" {
  tab = open_tab("/")
  expect tab.count(css(".duties")) == 1 and tab.count(css(".record li")) == 0
  click_word(tab, "PEN")
  expect text_of(tab, ".order") == "Pike to PEN" and text_of(tab, ".reply") == ""
  wait(600ms)
  play(tab, "BEG")
  expect text_of(tab, ".order") == "Pike to PEN | Mace to BEG"
  expect text_of(tab, ".reply") == "He flees to TAN | He stays put"
  expect text_of(tab, ".changed") == "E | T | E"
  expect text_of(tab, ".open-exits") == "2 exits | 2 exits"
  expect tab.count(css(".duties")) == 0 and tab.count(css(".slip")) == 0
}

test "a hint names the best move, and rings it on the map" {
  tab = open_tab("/")
  tab.click("Mace")
  tab.click("Hint")
  expect tab.is_visible("The Clerk whispers: send Pike to PAN.")
  expect tab.count(css(".hint-ring")) == 1 and tab.count(css("[data-word=PAN] .hint-ring")) == 1
  expect tab.attribute("Pike", "aria-pressed") == "true"
  play(tab, "PAN")
  expect tab.count(css(".hint-ring")) == 0
}

test "when it's too late for a hint, the page offers the last turn that could still win" {
  tab = open_tab("/")

  // After PEN he needs three more turns, which is just enough. BEG then wastes one.
  play(tab, "PEN BEG")
  tab.click("Hint")
  expect tab.is_visible("He can't be caught in time from here.")
  tab.click("Go back to turn 2")
  expect standing(tab) == "PEN BIG TAN" and text_of(tab, ".turns-left") == "3 turns left"
}

test "an usher lands on him and hauls him to the Chair, and a perfect chase earns three stars" {
  tab = open_tab("/")
  play(tab, "PAN")
  tab.click(css("#speaker"))
  expect tab.count(css("#speaker.in-seizing")) == 1
    and text_of(tab, ".reply") == "He stays put | Caught!"
  wait(1.2s)
  expect tab.count(css("#speaker.in-hauling")) == 1 and not tab.is_visible("Dragged to the Chair!")
  wait(2s)
  expect tab.is_visible("Dragged to the Chair!")
    and tab.is_visible("You caught him on BAN in 2 turns.")
  expect text_of(tab, ".earned .honor") == "Caught in time | In the fewest turns | Without a hint"
  expect tab.count(css(".slip")) == 0 and tab.is_disabled("Hint")
}

test "a slower chase loses a star, and Hansard shows the slip" {
  tab = open_tab("/")

  // He's cornered after PAN, but Pike runs past him before landing on him.
  play(tab, "PAN TAN BAN")
  wait(3s)
  expect tab.is_visible("You caught him on BAN in 3 turns.")
  expect text_of(tab, ".earned .honor") == "Caught in time | Without a hint"
  expect text_of(tab, "li:has(.slip) .order") == "Pike to TAN"
}

test "a hint costs a star, which Undo doesn't give back and Start over does" {
  tab = open_tab("/")
  play(tab, "PAN")
  tab.click("Hint")
  tab.click("Undo")
  play(tab, "PAN BAN")
  wait(3s)
  expect text_of(tab, ".earned .honor") == "Caught in time | In the fewest turns"
  tab.click("Start over")
  play(tab, "PAN BAN")
  wait(3s)
  expect tab.count(css(".earned")) == 3
}

test "a hint that it's too late is free, and doesn't clear an earlier one" {
  has_had_hint = each(false, true)
  tab = open_tab("/")
  if has_had_hint { tab.click("Hint") }
  play(tab, "PEN BEG")
  tab.click("Hint")
  expect tab.is_visible("He can't be caught in time from here.")
  for _ in 0..2 { tab.click("Undo") }
  play(tab, "PAN BAN")
  wait(3s)
  expect tab.count(css(".earned")) == if has_had_hint { 2 } else { 3 }
}

test "Hint before he has replied names no move, and costs no star" {
  tab = open_tab("/")
  tab.click("Pike to PAN")
  tab.click("Hint")
  expect text_of(tab, ".caption p") == "" and tab.count(css(".hint-ring")) == 0
  wait(600ms)
  expect text_of(tab, ".caption p") == "He's cornered! Land on BAN."
  expect tab.count(css(".hint-ring")) == 0
  send(tab, "Pike to BAN")
  expect honors(tab) == three_stars
}

test "Undo in the middle of the hauling lets him go again" {
  tab = open_tab("/")
  play(tab, "PAN BAN")
  wait(1s)
  tab.click("Undo")
  wait(5s)
  expect standing(tab) == "PAN BIG BAN" and tab.count(css("#speaker.in-waiting")) == 1
  expect not tab.is_visible("Dragged to the Chair!")
}

test "when the turns run out he gets away, and nobody can move until some are taken back" {
  tab = open_tab("/")
  play(tab, "PEN BEG BIG BEG")
  expect tab.is_visible("He got away!") and text_of(tab, ".turns-left") == "0 turns left"
  play(tab, "PAN")
  expect tab.count(css(".record li")) == 4 and tab.count(css(".reachable")) == 0
  tab.click("Go back to turn 2")
  expect standing(tab) == "PEN BIG TAN" and not tab.is_visible("He got away!")
}
