// Page tests of choosing a chase, and of the stars on the order paper.
import test_tabs { css, open_tab, wait }
import ./helpers/saves { bookmark_key }
import ./helpers/steps { choose, follow_hints, play, standing, text_of, words_of }

with test_tabs

test "the order paper lists each place's chases, with the turns that they allow" {
  tab = open_tab("/")
  tab.click("All chases")
  expect text_of(tab, ".offer[aria-current=true] b") == "A Modest Refusal"
  tab.click("Library")
  expect text_of(tab, ".blurb").starts_with("22 words.")
  expect text_of(tab, ".fugitive") == "LAD | PIN | BAD | PAT | BIT"
  expect text_of(tab, ".offer small")
    == "Within 6 turns | Within 8 turns | Within 9 turns | Within 10 turns | Within 12 turns"
  tab.click(css(".offer b", text: "First Reading"))
  expect tab.count(css("dialog")) == 0 and tab.count(css(".room")) == 22
  expect standing(tab) == "PAD MAT PIN"
  expect text_of(tab, ".promise") == "Catch him within 8 turns. It can be done in 6."
}

test "a chase that's chosen during the hauling starts clean, and the stars are kept" {
  tab = open_tab("/")
  play(tab, "PAN BAN")
  choose(tab, "Tea Room", "One More Cup")
  wait(5s)
  expect standing(tab) == "SAP POT HIT" and tab.count(css("#speaker.in-waiting")) == 1
  expect text_of(tab, ".tally") == "3 of 75 stars"
}

test "the best result is remembered, and a worse one doesn't replace it" {
  tab = open_tab("/")
  expect text_of(tab, ".tally") == "0 of 75 stars"
  play(tab, "PAN TAN BAN")
  expect text_of(tab, ".tally") == "2 of 75 stars"
  tab.click("Start over")
  tab.click("Hint")
  play(tab, "PAN TAN BAN")
  tab.reload()
  expect text_of(tab, ".tally") == "2 of 75 stars"
  expect tab.stored(:local, "reluctant-speaker.progress") == `{"stars":{"cloakroom-pin-big-ban":2}}`
  tab.click("All chases")
  expect tab.count(css("li:first-child .won")) == 2 and tab.count(css(".won")) == 2
}

test "a win leads on to the next chase" {
  tab = open_tab("/")
  play(tab, "PAN BAN")
  wait(3s)
  expect tab.is_focused("Next chase")
  tab.click("Next chase")
  expect tab.is_visible("Just Fetching My Hat") and standing(tab) == "BIN PIG PAN"
}

test "a place's last chase leads into the next place, and its stars are shown for it alone" {
  tab = open_tab("/?chase=cloakroom-tag-tan-pin")
  expect follow_hints(tab) == 5
  wait(3s)
  tab.click("Next chase")
  expect text_of(tab, ".place, .terms h2") == "The Tea Room | One More Cup"
  expect standing(tab) == "SAP POT HIT" and tab.count(css(".room")) == 17
  tab.click("All chases")
  for (place, stars) in [
    ("Cloakroom", 2), ("Tea Room", 0), ("Library", 0), ("Terrace", 0), ("Cellars", 0),
  ] {
    tab.click(place)
    expect tab.count(css(".offer")) == 5
    expect tab.count(css(".won")) == stars and tab.count(css("li:last-child .won")) == stars
  }
}

type Way = from_the_paper | the_same_once_won | next_chase | todays | surprise

test "however a chase is begun, Pike is selected and nothing is left of the last one" {
  way = each(Way.all)
  tab = open_tab("/")
  tab.click("Hint")
  play(tab, "PAN")
  tab.click("Mace")
  tab.type("Type a word", "be")
  expect text_of(tab, ".usher.selected .name") == "Mace"
  match way {
    :from_the_paper => choose(tab, "Tea Room", "One More Cup")
    :the_same_once_won => {
      play(tab, "BAN")
      tab.press("2")
      choose(tab, "Cloakroom", "A Modest Refusal")
    }
    :next_chase => {
      play(tab, "BAN")
      wait(3s)

      // Pike was selected by catching him.
      tab.press("2")
      tab.click("Next chase")
    }
    :todays => tab.click("Today's chase")
    :surprise => {
      tab.click("All chases")
      tab.click("Surprise me in the Cloakroom")
    }
  }

  expect text_of(tab, ".usher.selected .name") == "Pike"
  expect tab.count(css("#usher-pike .spotlight")) == 1 and tab.count(css(".spotlight")) == 1

  // Start over is only offered once there's a turn or a hint to forget.
  expect tab.is_disabled("Start over") and tab.count(css(".record li, .hint-ring")) == 0

  // A reload forgets all that isn't saved, so anything that was left over would be a difference.
  begun = tab.screen()
  tab.reload()
  expect begun == tab.screen()
}

test "asking for today's chase in the middle of it carries on" {
  tab = open_tab("/")
  tab.click("Today's chase")
  tab.click("Hint")
  play(tab, words_of(tab, ".room:has(.hint-ring)"))
  after_one = standing(tab)
  tab.click("Today's chase")
  expect tab.count(css(".record li")) == 1 and standing(tab) == after_one
}

// It presses whatever buttons it finds, so it covers any that are added later.
test "no button in the masthead or on the order paper costs a turn of a chase that it stays on" {
  set_time_limit(120s)

  (is_todays, is_lost) = each((false, false), (false, true), (true, false))
  tab = open_tab("/")
  if is_todays { tab.click("Today's chase") }
  (title, start) = (text_of(tab, ".terms h2"), standing(tab))
  tab.click("Hint")
  play(tab, if is_lost { "PEN BEG BIG BEG" } else { words_of(tab, ".room:has(.hint-ring)") })
  (record, saved) = (text_of(tab, ".record li"), tab.stored(:local, bookmark_key))
  expect standing(tab) != start

  var buttons = List.filled_by(tab.count(css("nav button")), at => "nav > :nth-child({at + 1})")
  tab.click("All chases")
  for at in 0..tab.count(css(".offer")) { buttons.push("dialog li:nth-child({at + 1}) .offer") }
  for at in 0..tab.count(css(".other")) { buttons.push("dialog li:nth-child({at + 1}) .other") }
  var stayed = 0
  for button in buttons {
    tab.store(:local, bookmark_key, saved)
    tab.reload()
    if button.starts_with("dialog") { tab.click("All chases") }
    tab.click(css(button))
    if tab.count(css("dialog")) > 0 { tab.press("escape") }
    if text_of(tab, ".terms h2") == title {
      expect text_of(tab, ".record li") == record
      expect tab.stored(:local, bookmark_key) == saved
      stayed += 1
    }
  }

  // Four buttons choose no chase, and one chooses this one. Today's is on the order paper too.
  expect stayed == if is_todays { 6 } else { 5 }
}

test "a surprise chase can be won in the turns that it states, and adds no stars to the tally" {
  set_time_limit(120s)

  tab = open_tab("/")
  tab.click("All chases")
  tab.click("Terrace")
  tab.click("Surprise me in the Terrace")
  expect text_of(tab, ".place") == "The Terrace"
  promise = text_of(tab, ".promise")
  turns = follow_hints(tab)
  expect promise == "Catch him within {turns + 2} turns. It can be done in {turns}."
  wait(3s)
  expect tab.is_visible("Dragged to the Chair!") and text_of(tab, ".tally") == "0 of 75 stars"
  expect tab.stored(:local, "reluctant-speaker.progress") is none
  tab.click("Choose another chase")
  expect tab.is_visible("The order paper")
}

test "surprise chases differ from one to the next" {
  tab = open_tab("/")
  starts = [1, 2, 3, 4].map(_ => {
    tab.click("All chases")
    tab.click("Surprise me in the Cloakroom")
    standing(tab)
  })

  expect Set.of(starts).size >= 3
}

test "going from the largest place to the smallest leaves nothing of the old chase behind" {
  tab = open_tab("/?chase=cellars-pun-peg-rag")
  play(tab, "PAN RAN")
  tab.click("Hint")
  tab.focus("Pike to RUN")
  choose(tab, "Cloakroom", "A Modest Refusal")
  expect standing(tab) == "PIN BIG BAN" and tab.count(css(".room")) == 12
  expect tab.count(css(".hint-ring, .ghost-usher, .record li")) == 0
  play(tab, "PAN BAN")
  wait(3s)
  expect tab.count(css(".earned")) == 3
}
