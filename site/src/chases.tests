// Page tests of choosing a chase, and of what's remembered.
import test_tabs { css, open_tab, wait }
import ./steps { choose, play, standing, text_of }

with test_tabs

test "the order paper lists each place's chases, with the turns that they allow" {
  tab = open_tab("/")
  tab.click("All chases")
  expect text_of(tab, ".offer[aria-current=true] b") == "A Modest Refusal"
  tab.click("Library")
  expect text_of(tab, ".blurb").starts_with("22 words.")
  expect text_of(tab, ".fugitive") == "LAD | PIN | BAD | PAT | BIT"
  expect text_of(tab, ".offer small")
    == "Within 6 turns | Within 8 turns | Within 9 turns | Within 10 turns | Within 12 turns"
  tab.click(css(".offer b", text: "First Reading"))
  expect tab.count(css("dialog")) == 0 and tab.count(css(".room")) == 22
  expect standing(tab) == "PAD MAT PIN"
  expect text_of(tab, ".promise") == "Catch him within 8 turns. It can be done in 6."
}

test "a chase that's chosen during the hauling starts clean, and the stars are kept" {
  tab = open_tab("/")
  play(tab, "PAN BAN")
  choose(tab, "Tea Room", "One More Cup")
  wait(5s)
  expect standing(tab) == "SAP POT HIT" and tab.count(css("#speaker.in-waiting")) == 1
  expect text_of(tab, ".tally") == "3 of 75 stars"
}

test "the best result is remembered, and a worse one doesn't replace it" {
  tab = open_tab("/")
  expect text_of(tab, ".tally") == "0 of 75 stars"
  play(tab, "PAN TAN BAN")
  expect text_of(tab, ".tally") == "2 of 75 stars"
  tab.click("Start over")
  tab.click("Hint")
  play(tab, "PAN TAN BAN")
  tab.reload()
  expect text_of(tab, ".tally") == "2 of 75 stars"
  tab.click("All chases")
  expect tab.count(css("li:first-child .won")) == 2 and tab.count(css(".won")) == 2
}

test "stars that are earned in two tabs add up" {
  (first, second) = (open_tab("/"), open_tab("/"))
  choose(second, "Cloakroom", "Just Fetching My Hat")
  play(first, "PAN")
  second.click("Pike to BAN")
  wait(600ms)
  play(first, "BAN")
  play(second, "PAN PEN")
  expect text_of(first, ".tally") == "6 of 75 stars"
    and text_of(second, ".tally") == "6 of 75 stars"
}

test "a win leads on to the next chase" {
  tab = open_tab("/")
  play(tab, "PAN BAN")
  wait(3s)
  expect tab.is_focused("Next chase")
  tab.click("Next chase")
  expect tab.is_visible("Just Fetching My Hat") and standing(tab) == "BIN PIG PAN"
}
