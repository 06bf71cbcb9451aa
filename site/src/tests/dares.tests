// Page tests of playing within a dare's limit. It's 09:00 on March 1, 2027.
import test_tabs { css, open_blank_tab, open_tab }
import ./helpers/steps {
  choose, copy_link, honors, one_more_cup, position, send, text_of, three_stars, under_way,
  warnings,
}

with test_tabs

test "a dare for the fewest turns is too late after one slip, and is won by going back" {
  tab = open_tab("/?chase=cloakroom-pin-big-ban&turns=2")
  expect text_of(tab, ".promise") == "Catch him within 2 turns. It can be done in 2."
  expect tab.address() == "/" and warnings(tab) == "" and tab.count(css(".pips span")) == 2
  send(tab, "Pike to PEN")
  tab.click("Hint")
  expect text_of(tab, ".turns-left") == "1 turn left"
  expect tab.is_visible("He can't be caught in time from here.")
  send(tab, "Mace to BEG")
  expect tab.is_visible("He got away!") and tab.count(css(".reachable, .choice")) == 0
  expect not tab.is_visible("Dare a friend")
  tab.click("Go back to turn 1")
  send(tab, "Pike to PAN, Pike to BAN")
  expect honors(tab) == three_stars
}

test "a dare's limit lasts through a reload, leaving and Start over, until the chase is chosen afresh" {
  set_time_limit(120s)

  tab = open_tab("{one_more_cup}&turns=4")
  send(tab, "Mace to HOT")
  tab.reload()
  expect position(tab) == "SAP HOT HIP, 3 turns left"
  choose(tab, "Cloakroom", "A Modest Refusal")
  expect position(tab) == "PIN BIG BAN, 4 turns left"
  expect under_way(tab, "Tea Room") == "One More Cup | Within 4 turns | Under way: 1 turn played"
  choose(tab, "Tea Room", "One More Cup")
  expect position(tab) == "SAP HOT HIP, 3 turns left"
  tab.click("Start over")
  tab.click("Undo")
  expect position(tab) == "SAP HOT HIP, 3 turns left"
  tab.click("Start over")
  tab.reload()
  expect position(tab) == "SAP POT HIT, 4 turns left"
  tab.click("All chases")
  expect text_of(tab, ".offer[aria-current=true] small") == "Within 5 turns"
  tab.click(css(".offer b", text: "One More Cup"))
  expect position(tab) == "SAP POT HIT, 5 turns left"
}

test "thirty turns fit a phone of 320 pixels, and a slow capture earns two stars" {
  tab = open_blank_tab()
  tab.resize(320, 568)
  tab.visit("/?chase=cloakroom-pin-big-ban&turns=30")
  expect text_of(tab, ".promise, .turns-left")
    == "Catch him within 30 turns. It can be done in 2. | 30 turns left"
  expect not tab.overflows_horizontally(css("html, .terms, .clock, .pips"))
  for box in tab.bounding_boxes(css(".promise, .pips span, .turns-left")) {
    expect box.x >= 0.0 and box.x + box.width <= 320.0 and box.width >= 8.0
  }

  send(
    tab,
    "Pike to PEN, Mace to BEG, Mace to BIG, Mace to BEG, Pike to PAN, Pike to TAN, Pike to TAG",
  )
  expect honors(tab) == "Caught in time | Without a hint"
  expect tab.is_visible("You caught him on TAG in 7 turns.")
  expect not tab.overflows_horizontally(css("html, .verdict"))
  expect copy_link(tab, "Dare a friend") == "/?chase=cloakroom-pin-big-ban&turns=7"
}
