// Page tests of storage that's old, damaged or full. It's 09:00 on March 1, 2027.
import test_tabs { css, open_blank_tab, open_tab, wait }
import ./helpers/calendar { choose_day, entry, is_marked, totals }
import ./helpers/lines { february_28, february_28_first, february_28_rest, march_1 }
import ./helpers/saves { Saved, kept_key, store_bookmark, store_kept }
import ./helpers/steps {
  choose, honors, one_more_cup, play, position, send, standing, text_of, two_stars, under_way,
}

with test_tabs

test "a chase and stars from before chases were kept still open, however the page is reached" {
  tab = open_blank_tab()
  tab.store(:local, "reluctant-speaker.progress", `{"stars":{"cloakroom-pin-big-ban":2}}`)
  store_bookmark(tab, Saved {
    code: "cloakroom-bin-pig-pan",
    title: "Just Fetching My Hat",
    order: "Pike to BAN",
    has_had_hint: true,
  })

  (address, opening) = each(
    ("/", "BAN PIG PEN"),
    ("/?chase=cloakroom-bin-pig-pan", "BAN PIG PEN"),
    ("/?chase=tearoom-sap-pot-hit", "SAP POT HIT"),
    ("/?chase=cloakroom-pen-pen-tan", "BAN PIG PEN"),
  )
  tab.visit(address)
  expect standing(tab) == opening and text_of(tab, ".tally") == "2 of 75 stars"
  choose(tab, "Cloakroom", "A Modest Refusal")
  tab.reload()
  choose(tab, "Cloakroom", "Just Fetching My Hat")
  play(tab, "PAN PEN")
  expect honors(tab) == two_stars
}

test "a chase from before the Journal has no day until it's chosen by one" {
  is_chosen = each(false, true)
  tab = open_blank_tab()
  saved = Saved {
    code: "library-pan-bid-pit",
    title: "The Chase of Mar 1, 2027",
    order: "Pike to PAT",
    has_had_hint: false,
  }

  store_bookmark(tab, saved)
  store_kept(tab, saved)
  tab.visit("/")
  if is_chosen { tab.click("Today's chase") }
  choose(tab, "Tea Room", "One More Cup")
  tab.click("All chases")
  tab.click("Library")
  tab.click(css(".other"))
  send(tab, march_1.cut(',').1 else "")
  wait(3s)
  expect tab.is_visible("Dragged to the Chair!") and is_marked(tab) == is_chosen
}

test "a bookmark with an illegal move in it is dropped" {
  tab = open_tab("/")
  for (word, expected) in [("BAN", "BAN PIG PEN"), ("TAG", "PIN BIG BAN")] {
    store_bookmark(tab, Saved { code: "cloakroom-bin-pig-pan", order: "Pike to {word}" })
    tab.reload()
    expect standing(tab) == expected
  }
}

test "a kept chase that can't be played back is left out, and costs no other" {
  tab = open_tab("/")
  play(tab, "PEN")
  code = "cloakroom-bin-pig-pan"
  (text, expected) = each(
    (Saved { code, order: "Pike to BAN" }.kept_text(Int.max_value()), "BAN PIG PEN"),
    (Saved { code, order: "Pike to TAG" }.kept_text(5), "BIN PIG PAN"),
    (Saved { code, order: "Clerk to BAN" }.kept_text(5), "BIN PIG PAN"),
    (Saved { code: "cloakroom-pin-big-ban", order: "Pike to PAN" }.kept_text(5), "BIN PIG PAN"),
    (Text("[1,"), "BIN PIG PAN"),
  )
  tab.store(:local, kept_key(code), text)
  play(tab, "BEG")
  expect under_way(tab, "Cloakroom").contains("Just Fetching") == (expected != "BIN PIG PAN")
  choose(tab, "Cloakroom", "Just Fetching My Hat")
  expect standing(tab) == expected

  // With a bad bookmark too, the page falls back on the first chase, and picks that up.
  store_bookmark(tab, Saved { code: "attic" })
  tab.reload()
  expect position(tab) == "PEN BEG TAN, 2 turns left"
}

test "a kept chase whose limit has been tampered with is left out" {
  set_time_limit(120s)

  tab = open_blank_tab()
  for (dare, expected) in [
    (3, "SAP HOT HIP, 2 turns left"), (2, "SAP POT HIT, 5 turns left"),
    (31, "SAP POT HIT, 5 turns left"), (0, "SAP POT HIT, 5 turns left"),
  ] {
    saved = Saved { code: "tearoom-sap-pot-hit", order: "Mace to HOT", dare }
    store_bookmark(tab, saved)
    store_kept(tab, saved)
    tab.visit(one_more_cup)
    expect position(tab) == expected
  }
}

test "a saved day only counts if the chase is that day's own" {
  (code, orders, counts) = each(
    ("library-pan-bid-pit", march_1, true),
    ("library-pan-bid-pen", "Pike to PEN", false),
    ("cloakroom-pan-big-ban", "Pike to BAN", false),
  )
  tab = open_blank_tab()
  store_bookmark(tab, Saved { code, day: "2027-03-01" })
  tab.visit("/")
  send(tab, orders)
  wait(3s)
  expect tab.is_visible("Dragged to the Chair!") and is_marked(tab) == counts
}

test "a damaged result costs no other day, and gives none a result" {
  set_time_limit(120s)

  tab = open_blank_tab()
  saved = `{"day":"2027-02-28","earned":{"stars":2,"turns":5,"is_on_the_day":true}}`
  for (key, text) in [
    ("2027-02-28.2.5.on-the-day", Text(saved)),
    ("2027-02-28.3.4.late", Text("[1,")),
    ("2027-02-27.2.5.on-the-day", saved.replace("02-28", "02-26")),
    ("2027-02-25.4.5.on-the-day", saved.replace("02-28", "02-25").replace(":2,", ":4,")),
    ("2027-02-24.2.0.on-the-day", saved.replace("02-28", "02-24").replace(":5,", ":0,")),
    ("2027-02-30.2.5.on-the-day", saved.replace("02-28", "02-30")),
  ] {
    tab.store(:local, "reluctant-speaker.result.{key}", text)
  }

  tab.visit("/?day=2027-02-28")
  expect totals(tab) == "1 | 1 | 1" and entry(tab, "Feb 28") == "2 stars in 5 turns, on the day."
  send(tab, february_28)
  tab.reload()
  expect totals(tab) == "1 | 1 | 1" and entry(tab, "Feb 28") == "3 stars in 4 turns, on the day."
}

test "the game goes on when nothing can be saved" {
  tab = open_tab("/")
  tab.set_storage_full(true)
  play(tab, "PAN BAN")
  wait(3s)
  expect tab.is_visible("Dragged to the Chair!")
}

test "when nothing can be saved, the tab still picks up what it has played" {
  tab = open_tab("/")
  play(tab, "PEN")
  tab.set_storage_full(true)
  play(tab, "BEG")
  if each(false, true) { choose(tab, "Tea Room", "One More Cup") }
  choose(tab, "Cloakroom", "A Modest Refusal")
  expect position(tab) == "PEN BEG TAN, 2 turns left"
}

test "when nothing can be saved, the tab still knows the day that a chase was last chosen by" {
  set_time_limit(120s)

  was_stored = each(true, false)
  tab = open_tab("/?day=2027-01-20")
  tab.set_storage_full(not was_stored)
  send(tab, february_28_first)
  tab.set_storage_full(true)
  choose_day(tab, "Feb 28")
  choose(tab, "Tea Room", "One More Cup")
  tab.click("All chases")
  tab.click(css(".other b", text: "The Chase of Feb 28, 2027"))
  send(tab, february_28_rest)
  expect entry(tab, "Feb 28") == "3 stars in 4 turns, late." and totals(tab) == "0 | 0 | 1"
}

test "the player is told if there's room for the bookmark, but none to keep its chase" {
  is_full = each(false, true)
  tab = open_tab("/")
  store_bookmark(tab, Saved { code: "cloakroom-bin-pig-pan", order: "Pike to BAN" })
  tab.set_storage_full(is_full)
  tab.reload()
  expect standing(tab) == "BAN PIG PEN"
  expect tab.is_visible("The browser has no room to keep this chase once you leave it.") == is_full
}

test "if the browser won't store a result, the page says so, and has it until a reload" {
  is_full = each(false, true)
  tab = open_tab("/")
  tab.click("Today's chase")
  tab.set_storage_full(is_full)
  send(tab, march_1)
  expect is_marked(tab)
  expect tab.is_visible(
    "The browser wouldn't store this result, so it will be lost when you leave the page."
  ) == is_full
  tab.reload()
  expect is_marked(tab) != is_full
}
