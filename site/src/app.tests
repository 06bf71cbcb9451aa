// What a newcomer first sees and does. The other page tests are in tests/, by subject.
import test_tabs { css, open_tab }
import ./tests/helpers/steps { honors, play, standing, terms, text_of, three_stars, words_of }

with test_tabs

test "the first screen shows the whole list, who is on which word, and the terms" {
  tab = open_tab("/")
  expect words_of(tab, ".room") == "BEG PEG BIG PIG PEN TAG BAG BIN PIN TAN BAN PAN"
  expect standing(tab) == "PIN BIG BAN"
  expect text_of(tab, ".promise") == "Catch him within 4 turns. It can be done in 2."
  expect text_of(tab, ".turns-left") == "4 turns left" and tab.count(css(".pips .spare")) == 2
}

test "the README's first chase is won just as it shows" {
  tab = open_tab("/")
  expect terms(tab) == "A Modest Refusal | 4 turns" and standing(tab) == "PIN BIG BAN"
  expect words_of(tab, ".shut") == "BAG BIN PAN" and words_of(tab, ".open") == "TAN"
  expect text_of(tab, ".exit-count") == "1 of 4 exits open"
  play(tab, "PAN")
  expect standing(tab) == "PAN BIG BAN" and tab.is_visible("He's cornered! Land on BAN.")
  play(tab, "BAN")
  expect honors(tab) == three_stars and tab.is_visible("Dragged to the Chair!")
  expect tab.is_visible("Next chase")
}
