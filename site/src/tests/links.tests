// Page tests of opening a link to a chase, a dare or a day. Unless a test sets the clock, it's
// 09:00 on March 1, 2027.
import clock { FakeClock }
import test_tabs { BrowserTab, css, open_blank_tab, open_tab, wait }
import ./helpers/calendar { choose_day, entry, open_at, totals }
import ./helpers/lines { february_25, february_28, february_28_first, february_28_rest, march_1 }
import ./helpers/saves { Saved, store_bookmark }
import ./helpers/steps {
  choose, follow_hints, honors, one_more_cup, play, position, send, standing, terms, text_of,
  three_stars, warnings, words_of,
}

with test_tabs, Clock = FakeClock()

test "a link to any fair start is offered, and one that isn't fair is turned down" {
  tab = open_tab("/?chase=cloakroom-pen-big-tan")
  expect tab.is_visible("A Private Member's Chase") and tab.count(css(".toast")) == 0
  expect text_of(tab, ".promise") == "Catch him within 5 turns. It can be done in 3."
  for code in ["cloakroom-pen-pen-tan", "cloakroom-pen-big-elk", "nonsense"] {
    tab.visit("/?chase={code}")
    expect tab.is_visible("That link isn't to a chase that can be won, so here's another.")
    expect standing(tab) == "PEN BIG TAN"
  }
}

test "links keep to the path that the page is served at" {
  tab = open_tab("/index.html?chase=tearoom-sap-pot-hit")
  expect tab.address() == "/index.html"
  tab.click("Copy a link to this chase")
  expect tab.copied() is some(link) and link.ends_with("/index.html?chase=tearoom-sap-pot-hit")
}

test "a day link opens that day's chase, which keeps its day once the link has gone" {
  tab = open_tab("/index.html?day=2027-02-25")
  expect tab.address() == "/index.html" and tab.count(css(".toast")) == 0
  tab.reload()
  expect text_of(tab, ".terms h2, .turns-left") == "The Chase of Feb 25, 2027 | 7 turns left"
  expect standing(tab) == "PET BAT LAD"
  tab.click("Copy a link to this chase")
  expect tab.copied() is some(link) and link.ends_with("/index.html?chase=library-pet-bat-lad")
  send(tab, february_25)
  expect entry(tab, "Feb 25") == "3 stars in 5 turns, late."
  tab.visit("/?day=2027-02-25")
  expect standing(tab) == "PET BAT LAD"
}

test "a link to a day that can't be chosen says why, and opens as if there were none" {
  set_time_limit(120s)

  tab = open_tab("/")
  for (day, problem) in [
    ("2027-03-02", "is after today"),
    ("2026-12-31", "is before 2027, when the Journal begins"),
    ("2027-02-30", "isn't a date"),
    ("", "isn't a date"),
  ] {
    tab.visit("/?day={day}")
    expect tab.is_visible("The day in that link {problem}.") and tab.address() == "/"
    expect text_of(tab, ".terms h2") == "A Modest Refusal"
  }

  for (query, title) in [
    ("day=2027-01-01", "The Chase of Jan 1, 2027"),
    ("day=2027-03-01", "The Chase of Mar 1, 2027"),
    ("day=never", "The Chase of Mar 1, 2027"),
    ("day=never&chase=tearoom-sap-pot-hit", "One More Cup"),
    ("chase=tearoom-sap-pot-hit&day=2027-02-28", "The Chase of Feb 28, 2027"),
  ] {
    tab.visit("/?{query}")
    expect tab.count(css(".toast")) == if query.contains("never") { 1 } else { 0 }
    tab.reload()
    expect text_of(tab, ".terms h2") == title
  }
}

type Left = on_the_page | on_the_shelf | with_only_a_hint | in_an_old_bookmark

test "a day link picks its chase up as it was left, and gives it that day" {
  set_time_limit(120s)

  left = each(Left.on_the_page, Left.on_the_shelf, Left.in_an_old_bookmark)
  tab = open_blank_tab()
  if left == :in_an_old_bookmark {
    store_bookmark(tab, Saved {
      code: "tearoom-hit-hip-pop",
      order: february_28_first,
      has_had_hint: true,
    })
  } else {
    tab.visit("/?day=2027-01-20")
    tab.click("Hint")
    send(tab, february_28_first)
    if left == :on_the_shelf { choose(tab, "Tea Room", "One More Cup") }
  }

  tab.visit("/?day=2027-02-28")
  expect standing(tab) == "HIT HOP POT"
  choose(tab, "Tea Room", "One More Cup")
  tab.visit("/?chase=tearoom-hit-hip-pop")
  send(tab, february_28_rest)
  expect entry(tab, "Feb 28") == "2 stars in 4 turns, late." and totals(tab) == "0 | 0 | 1"
}

test "a dare leaves a chase that's under way as it was, and can be taken after Start over" {
  set_time_limit(180s)

  left = each(Left.all)
  tab = open_tab("/")
  match left {
    :on_the_page | :on_the_shelf => play(tab, "PEN")
    :with_only_a_hint => tab.click("Hint")
    :in_an_old_bookmark =>
      store_bookmark(tab, Saved { code: "cloakroom-pin-big-ban", order: "Pike to PEN" })
  }

  if left == :on_the_shelf { choose(tab, "Tea Room", "One More Cup") }
  expected = if left == :with_only_a_hint {
    "PIN BIG BAN, 4 turns left"
  } else {
    "PEN BIG TAN, 3 turns left"
  }

  for turns in [2, 30] {
    tab.visit("/?chase=cloakroom-pin-big-ban&turns={turns}")
    expect position(tab) == expected
    expect warnings(tab)
      == "This chase is already under way, and keeps its limit of 4 turns. To take the dare, press Start over and open the link again."
  }

  tab.visit("/?chase=cloakroom-pin-big-ban&turns=4")
  expect position(tab) == expected and warnings(tab) == ""
  tab.click("Start over")
  tab.visit("/?chase=cloakroom-pin-big-ban&turns=2")
  expect position(tab) == "PIN BIG BAN, 2 turns left" and warnings(tab) == ""
}

test "a link without a number carries on with a dare that's under way, and otherwise has the usual limit" {
  set_time_limit(120s)

  (words, expected) = each(
    ("", "PIN BIG BAN, 4 turns left"),
    ("PAN", "PAN BIG BAN, 8 turns left"),
    ("PAN BAN", "PIN BIG BAN, 4 turns left"),
  )
  tab = open_tab("/?chase=cloakroom-pin-big-ban&turns=9")
  play(tab, words)
  tab.visit("/?chase=cloakroom-pin-big-ban")
  expect position(tab) == expected and warnings(tab) == ""
}

test "a number that can't be used is explained, and the chase opens as if there were none" {
  set_time_limit(120s)

  tab = open_blank_tab()
  for written in ["31", "4.5", "few", "", "0", "-4", "%204", "99999999999999999999"] {
    tab.visit("{one_more_cup}&turns={written}")
    expect warnings(tab) == "The number of turns in that link isn't a whole number from 1 to 30."
    expect position(tab) == "SAP POT HIT, 5 turns left" and tab.address() == "/"
  }

  tab.visit("{one_more_cup}&turns=2")
  expect warnings(tab) == "That link allows too few turns: this chase takes at least 3."
  expect position(tab) == "SAP POT HIT, 5 turns left" and tab.is_visible("One More Cup")
}

test "the number only goes with a link to a chase that's opened" {
  set_time_limit(120s)

  tab = open_blank_tab()
  for (query, expected, warning) in [
    ("turns=9", "PIN BIG BAN, 4 turns left", ""),
    (
      "chase=nonsense&turns=9",
      "PIN BIG BAN, 4 turns left",
      "That link isn't to a chase that can be won, so here's another.",
    ),
    ("day=2027-02-28&turns=5", "HIT HIP POP, 6 turns left", ""),
    ("day=2027-02-28&turns=few", "HIT HIP POP, 6 turns left", ""),
    ("day=2027-02-28&chase=tearoom-hit-hip-pop&turns=5", "HIT HIP POP, 6 turns left", ""),
    (
      "day=never&chase=tearoom-sap-pot-hit&turns=9",
      "SAP POT HIT, 9 turns left",
      "The day in that link isn't a date.",
    ),
    ("chase=cloakroom-pan-big-ban&turns=1", "PAN BIG BAN, 1 turn left", ""),
  ] {
    tab.visit("/?{query}")
    expect position(tab) == expected and warnings(tab) == warning
  }
}

test "a dare that's under way keeps its limit when it's chosen by its day, and counts for that day" {
  tab = open_tab("/?chase=tearoom-hit-hip-pop&turns=9")
  send(tab, february_28_first)
  tab.visit("/?day=2027-02-28")
  expect position(tab) == "HIT HOP POT, 8 turns left"
  send(tab, february_28_rest)
  expect tab.stored_keys(:local).has("reluctant-speaker.result.2027-02-28.3.4.late")
  tab.visit("/?day=2027-02-28")
  expect position(tab) == "HIT HIP POP, 6 turns left"
}

test "a day's chase that's won from a link to the chase has no day, and no result to copy" {
  tab = open_tab("/?chase=tearoom-hit-hip-pop")
  send(tab, february_28)
  wait(3s)
  expect tab.is_visible("Dragged to the Chair!") and not tab.is_visible("Copy my result")
  expect totals(tab) == "0 | 0 | 0"
}

const march_1_link = "/?chase=library-pan-bid-pit"

test "a dare on today's chase that's taken after Start over still counts for the day" {
  set_time_limit(120s)

  tab = open_at("2027-02-28T09:00:00Z")
  tab.click("Today's chase")
  send(tab, february_28)
  wait(24h)
  tab.click("Today's chase")
  send(tab, "Pike to PAT")
  tab.visit("{march_1_link}&turns=6")
  expect text_of(tab, ".toast").starts_with("This chase is already under way")
  tab.click("Start over")
  tab.visit("{march_1_link}&turns=6")
  expect terms(tab) == "The Chase of Mar 1, 2027 | 6 turns"
  send(tab, march_1)
  expect entry(tab, "Mar 1") == "3 stars in 6 turns, on the day." and totals(tab) == "2 | 2 | 2"
}

test "a link to today's chase leaves it its day before the first move, but not once it's won" {
  set_time_limit(120s)

  tab = open_tab("/")
  tab.click("Today's chase")
  tab.visit(march_1_link)
  expect terms(tab) == "The Chase of Mar 1, 2027 | 8 turns"
  tab.reload()
  expect terms(tab) == "The Chase of Mar 1, 2027 | 8 turns"
  send(tab, march_1)
  expect totals(tab) == "1 | 1 | 1"
  tab.visit(march_1_link)
  expect terms(tab) == "A Private Member's Chase | 8 turns" and standing(tab) == "PAN BID PIT"

  friend = open_tab(march_1_link, browser: "friend")
  expect terms(friend) == "A Private Member's Chase | 8 turns"
  send(friend, march_1)
  expect honors(friend) == three_stars and totals(friend) == "0 | 0 | 0"
}

type Progress = untouched | hinted | moved | undone | started_over | lost | capture_undone

// Brings the chase on the page that far, from its start.
fn make_progress(tab: BrowserTab, progress: Progress) {
  match progress {
    :untouched => {}
    :hinted => tab.click("Hint")
    :moved | :undone | :started_over => play(tab, words_of(tab, ".reachable")[..3])
    :lost => while tab.is_enabled("Hint") {
      play(tab, words_of(tab, ".reachable:not(.speaker)")[..3])
    }
    :capture_undone => _ = follow_hints(tab)
  }

  if progress is :undone | :capture_undone { tab.click("Undo") }
  if progress == :started_over { tab.click("Start over") }
}

test "however far an unwon chase has got, no link to it changes its title or the day that it counts for" {
  set_time_limit(120s)

  (progress, has_a_day) = (each(Progress.all), each(true, false))
  tab = open_tab("/")
  if has_a_day {
    choose_day(tab, "Feb 28")
  } else {
    tab.click("All chases")
    tab.click("Surprise me in the Cloakroom")
  }

  (title, code) = (text_of(tab, ".terms h2"), standing(tab).replace(" ", "-"))
  make_progress(tab, progress)
  for number in ["", "&turns=few", "&turns=1", "&turns=9"] {
    tab.visit("/?chase={if has_a_day { "tearoom" } else { "cloakroom" }}-{code}{number}")
    expect text_of(tab, ".terms h2") == title
  }

  if tab.is_enabled("Start over") { tab.click("Start over") }
  expect follow_hints(tab) > 0
  expect tab.stored_keys(:local).filter(key => key.contains(".result.")).join(" ")
    == if has_a_day { "reluctant-speaker.result.2027-02-28.2.4.late" } else { "" }
}

test "a day's chase that isn't under way has no day from a link, once a reload would resume another" {
  tab = open_tab("/")
  tab.click("Today's chase")
  choose(tab, "Tea Room", "One More Cup")
  tab.visit(march_1_link)
  expect terms(tab) == "A Private Member's Chase | 8 turns"
}

test "a link with a bad day and a bad number opens its chase, and tells of both" {
  tab = open_tab("/?day=2027-03-02&chase=tearoom-sap-pot-hit&turns=2")
  expect terms(tab) == "One More Cup | 5 turns" and tab.address() == "/"
  expect warnings(tab)
    == "That link allows too few turns: this chase takes at least 3. | The day in that link is after today."
}

test "a link with a bad day and a bad chase tells of both, but not of its number" {
  tab = open_tab("/?day=never&chase=nonsense&turns=few")
  expect terms(tab) == "A Modest Refusal | 4 turns" and tab.address() == "/"
  expect warnings(tab)
    == "That link isn't to a chase that can be won, so here's another. | The day in that link isn't a date."
}

test "a chase that hasn't begun keeps its day through each dare, and takes only the latest limit" {
  set_time_limit(120s)

  link = "/?chase=tearoom-hit-hip-pop"
  tab = open_tab("{link}&turns=9")
  expect terms(tab) == "A Private Member's Chase | 9 turns"
  tab.visit("/?day=2027-02-28")
  expect terms(tab) == "The Chase of Feb 28, 2027 | 6 turns"
  tab.visit("{link}&turns=4")
  expect terms(tab) == "The Chase of Feb 28, 2027 | 4 turns"
  tab.reload()
  expect terms(tab) == "The Chase of Feb 28, 2027 | 4 turns"
  tab.visit("{link}&turns=3")
  expect terms(tab) == "The Chase of Feb 28, 2027 | 6 turns"
  expect warnings(tab) == "That link allows too few turns: this chase takes at least 4."
}

test "a dare of too few turns is told so, even if its chase is under way" {
  tab = open_tab("/")
  send(tab, "Pike to PEN")
  tab.visit("/?chase=cloakroom-pin-big-ban&turns=1")
  expect position(tab) == "PEN BIG TAN, 3 turns left"
  expect warnings(tab) == "That link allows too few turns: this chase takes at least 2."
}

test "a bad link leaves a capture on the page, as a reload would" {
  tab = open_tab("/?day=2027-02-28")
  send(tab, february_28)
  tab.visit("/?chase=nonsense")
  expect warnings(tab) == "That link isn't to a chase that can be won, so here's another."
  expect text_of(tab, ".terms h2, .verdict h3")
    == "The Chase of Feb 28, 2027 | Dragged to the Chair!"
}
