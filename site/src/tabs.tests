// Page tests of one chase that's open in several tabs. It's 09:00 on March 1, 2027.
import test_tabs { BrowserTab, css, open_tab, wait }
import ./steps { choose, honors, position, send, text_of, three_stars }

with test_tabs

const caught_up = "This tab has caught up with your play in another."

test "a tab that was left open catches up with today's chase, and costs it no turn and no star" {
  set_time_limit(120s)

  (first, second) = (open_tab("/"), open_tab("/"))
  for tab in [first, second] { tab.click("Today's chase") }
  send(second, "Pike to PAT, Mace to BIN, Mace to PIN")
  first.click(each("Hint", "Pike to PAT"))
  expect position(first) == "PAT PIN MEN, 5 turns left"
  expect text_of(first, ".caption") == caught_up and first.count(css(".hint-ring")) == 0
  send(first, "Pike to MAT, Pike to MAN, Pike to MEN")
  expect honors(first) == three_stars
  expect first.stored_keys(:local).has("reluctant-speaker.result.2027-03-01.3.6.on-the-day")
}

test "Undo catches up before it takes back a turn, unless the other tab has caught him" {
  set_time_limit(120s)

  first = open_tab("/")
  choose(first, "Tea Room", "One More Cup")
  send(first, "Mace to HOT")
  second = open_tab("/")
  choose(second, "Tea Room", "One More Cup")
  send(second, "Pike to SIP")
  if each(false, true) {
    send(second, "Pike to HIP")
    send(first, "Pike to SIP")
    expect position(first) == "SIP HOT HIP, 3 turns left" and not first.is_visible(caught_up)
  } else {
    first.click("Undo")
    expect position(first) == "SIP HOT HIP, 3 turns left" and first.is_visible(caught_up)
    first.click("Undo")
    expect position(first) == "SAP HOT HIP, 4 turns left" and not first.is_visible(caught_up)
  }
}
