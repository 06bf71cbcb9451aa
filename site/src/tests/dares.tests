// Page tests of dares. It's 09:00 on March 1, 2027.
import test_tabs { BrowserTab, css, open_blank_tab, open_tab, wait }
import /site/src/sharing { Copier }
import ./helpers/lines { february_28, february_28_with_a_slip }
import ./helpers/saves { Saved, store_bookmark, store_kept }
import ./helpers/screen { resize }
import ./helpers/steps {
  RefusingCopier, choose, honors, one_more_cup, position, send, standing, text_of, three_stars,
  under_way, warnings,
}

with test_tabs

// Presses a button that copies a link to this page, and gives the link from its path on.
fn copy_link(tab: BrowserTab, button: Str) -> Text {
  tab.click(button)
  link = tab.copied() else panic("nothing was copied")
  expect link.starts_with("http")
  "/{link.cut_last('/').1 else panic("{link} has no path")}"
}

test "a friend is dared to match a capture, and earns the chase's stars by it" {
  set_time_limit(120s)

  line = "Mace to HOT, Pike to SIP, Pike to HIP"
  tab = open_tab("/")
  choose(tab, "Tea Room", "One More Cup")
  send(tab, line)
  wait(3s)
  link = copy_link(tab, "Dare a friend")
  expect link == "/?chase=tearoom-sap-pot-hit&turns=3" and tab.count(css("textarea")) == 0
  expect tab.is_visible("A link to your dare has been copied.")

  friend = open_tab(link, browser: "friend")
  expect text_of(friend, ".terms h2, .promise")
    == "One More Cup | Catch him within 3 turns. It can be done in 3."
  expect standing(friend) == "SAP POT HIT"
  expect copy_link(friend, "Copy a link to this chase") == one_more_cup
  send(friend, line)
  expect honors(friend) == three_stars and text_of(friend, ".tally") == "3 of 75 stars"
  choose(friend, "Tea Room", "One More Cup")
  expect position(friend) == "SAP POT HIT, 5 turns left"
}

test "a dare from a day's capture has the turns that it took, and gives the friend no day" {
  set_time_limit(120s)

  tab = open_tab("/")
  tab.click("Journal")
  tab.press("left")
  tab.click("Play Feb 28")
  send(tab, february_28_with_a_slip)
  wait(3s)
  link = copy_link(tab, "Dare a friend")
  expect link == "/?chase=tearoom-hit-hip-pop&turns=5"

  friend = open_tab(link, browser: "friend")
  expect text_of(friend, ".promise") == "Catch him within 5 turns. It can be done in 4."
  send(friend, february_28_with_a_slip)
  expect honors(friend) == "Caught in time | Without a hint"
  expect text_of(friend, ".turns-left") == "0 turns left"
  friend.click("Journal")
  expect text_of(friend, ".totals dd") == "0 | 0 | 0"
}

test "a dare that the browser won't copy is shown in place of the result, even on a small phone"
    with Copier = RefusingCopier {} {
  tab = open_tab("/?day=2027-02-28")
  screen = resize(tab, (320, 568))
  tab.set_reduced_motion(true)
  send(tab, february_28)
  wait(3s)
  tab.click("Copy my result")
  tab.click("Dare a friend")
  link = tab.value(css("textarea"))
  expect link.starts_with("http") and link.ends_with("/?chase=tearoom-hit-hip-pop&turns=4")
  expect tab.is_focused(css("textarea")) and screen.shows(".verdict")
  expect not tab.overflows_horizontally(css("html, .verdict")) and warnings(tab) == ""
}

test "a dare for the fewest turns is too late after one slip, and is won by going back" {
  tab = open_tab("/?chase=cloakroom-pin-big-ban&turns=2")
  expect text_of(tab, ".promise") == "Catch him within 2 turns. It can be done in 2."
  expect tab.address() == "/" and warnings(tab) == "" and tab.count(css(".pips span")) == 2
  send(tab, "Pike to PEN")
  tab.click("Hint")
  expect text_of(tab, ".turns-left") == "1 turn left"
  expect tab.is_visible("He can't be caught in time from here.")
  send(tab, "Mace to BEG")
  expect tab.is_visible("He got away!") and tab.count(css(".reachable, .choice")) == 0
  expect not tab.is_visible("Dare a friend")
  tab.click("Go back to turn 1")
  send(tab, "Pike to PAN, Pike to BAN")
  expect honors(tab) == three_stars
}

test "a dare's limit lasts through a reload, leaving and Start over, until the chase is chosen afresh" {
  set_time_limit(120s)

  tab = open_tab("{one_more_cup}&turns=4")
  send(tab, "Mace to HOT")
  tab.reload()
  expect position(tab) == "SAP HOT HIP, 3 turns left"
  choose(tab, "Cloakroom", "A Modest Refusal")
  expect position(tab) == "PIN BIG BAN, 4 turns left"
  expect under_way(tab, "Tea Room") == "One More Cup | Within 4 turns | Under way: 1 turn played"
  choose(tab, "Tea Room", "One More Cup")
  expect position(tab) == "SAP HOT HIP, 3 turns left"
  tab.click("Start over")
  tab.click("Undo")
  expect position(tab) == "SAP HOT HIP, 3 turns left"
  tab.click("Start over")
  tab.reload()
  expect position(tab) == "SAP POT HIT, 4 turns left"
  tab.click("All chases")
  expect text_of(tab, ".offer[aria-current=true] small") == "Within 5 turns"
  tab.click(css(".offer b", text: "One More Cup"))
  expect position(tab) == "SAP POT HIT, 5 turns left"
}

test "a kept chase whose limit has been tampered with is left out" {
  set_time_limit(120s)

  tab = open_blank_tab()
  for (dare, expected) in [
    (3, "SAP HOT HIP, 2 turns left"), (2, "SAP POT HIT, 5 turns left"),
    (31, "SAP POT HIT, 5 turns left"), (0, "SAP POT HIT, 5 turns left"),
  ] {
    saved = Saved { code: "tearoom-sap-pot-hit", order: "Mace to HOT", dare }
    store_bookmark(tab, saved)
    store_kept(tab, saved)
    tab.visit(one_more_cup)
    expect position(tab) == expected
  }
}

test "thirty turns fit a phone of 320 pixels, and a slow capture earns two stars" {
  tab = open_blank_tab()
  tab.resize(320, 568)
  tab.visit("/?chase=cloakroom-pin-big-ban&turns=30")
  expect text_of(tab, ".promise, .turns-left")
    == "Catch him within 30 turns. It can be done in 2. | 30 turns left"
  expect not tab.overflows_horizontally(css("html, .terms, .clock, .pips"))
  for box in tab.bounding_boxes(css(".promise, .pips span, .turns-left")) {
    expect box.x >= 0.0 and box.x + box.width <= 320.0 and box.width >= 8.0
  }

  send(
    tab,
    "Pike to PEN, Mace to BEG, Mace to BIG, Mace to BEG, Pike to PAN, Pike to TAN, Pike to TAG",
  )
  expect honors(tab) == "Caught in time | Without a hint"
  expect tab.is_visible("You caught him on TAG in 7 turns.")
  expect not tab.overflows_horizontally(css("html, .verdict"))
  expect copy_link(tab, "Dare a friend") == "/?chase=cloakroom-pin-big-ban&turns=7"
}
