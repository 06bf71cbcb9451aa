// Page tests of the days' chases and their results. Unless a test sets the clock, it's 09:00 on
// March 1, 2027.
import clock { FakeClock }
import test_tabs { BrowserTab, css, open_blank_tab, open_tab, wait }
import ./helpers/calendar { choose_day, entry, is_marked, look_up, move_to_zone, open_at, totals }
import ./helpers/lines {
  february_25, february_26, february_27, february_28, february_28_first, february_28_rest, march_1,
}
import ./helpers/steps { choose, follow_hints, play, press_keys, send, standing, text_of, words_of }

with test_tabs, Clock = FakeClock()

test "today's chase is the same for everyone, and tomorrow's is another" {
  (tab, friend) = (open_tab("/"), open_tab("/", browser: "friend"))
  tab.click("Today's chase")
  friend.click("Today's chase")
  todays = standing(tab)
  expect todays == standing(friend) and todays != "PIN BIG BAN"
  wait(24h)
  tab.click("Today's chase")
  expect standing(tab) != todays
}

fn open_in_zone(zone: Str) -> BrowserTab {
  tab = open_blank_tab(browser: zone)
  tab.set_time_zone(zone)
  tab.visit("/")
  tab
}

fn todays_chase(tab: BrowserTab) -> Text {
  tab.click("Today's chase")
  "{text_of(tab, ".place, .terms h2")} | {standing(tab)}"
}

test "today's chase goes by the player's own date, and changes at their midnight" {
  set_time_limit(120s)

  // It's 09:00 on March 1 in London, 23:00 the day before in Honolulu, and 23:00 in Kiritimati.
  london = open_in_zone("Europe/London")
  (behind, ahead) = (open_in_zone("Pacific/Honolulu"), open_in_zone("Pacific/Kiritimati"))
  on_march_1 = todays_chase(london)
  expect on_march_1.starts_with("The Library | The Chase of Mar 1, 2027 |")
  expect todays_chase(behind) == "The Tea Room | The Chase of Feb 28, 2027 | HIT HIP POP"
  expect todays_chase(ahead) == on_march_1

  wait(1h)
  on_march_2 = todays_chase(ahead)
  expect on_march_2.starts_with("The Terrace | The Chase of Mar 2, 2027 |")
  expect todays_chase(behind) == on_march_1 and todays_chase(london) == on_march_1

  wait(14h)
  expect todays_chase(london) == on_march_2 and todays_chase(behind) == on_march_1
}

test "today's result outlasts Undo, Start over and a reload, and the calendar has its ends" {
  set_time_limit(120s)

  tab = open_tab("/")
  expect totals(tab) == "0 | 0 | 0" and entry(tab, "Mar 1") == "Not caught."
  tab.click("Today's chase")
  send(tab, march_1)
  tab.click("Undo")
  tab.click("Start over")
  tab.reload()
  expect entry(tab, "Mar 1") == "3 stars in 6 turns, on the day." and totals(tab) == "1 | 1 | 1"
  expect is_marked(tab) and text_of(tab, ".tally") == "0 of 75 stars"
  tab.click("Journal")
  expect text_of(tab, ".totals dt") == "Streak | Longest streak | Days caught"
  expect text_of(tab, "#month, .entry b") == "March 2027 | Mar 1, 2027: the Library"
  expect tab.is_disabled("Mar 2, 2027") and tab.count(css(".day:enabled")) == 1
  expect tab.is_disabled("Next month")
  for _ in 0..2 { tab.click("Previous month") }
  expect text_of(tab, "#month") == "January 2027" and tab.count(css(".day:enabled")) == 31
  expect tab.is_disabled("Previous month") and tab.is_enabled("Next month")

  // January 1 is a Friday.
  expect tab.texts(css("[role=row]"))[..3]
    == ["Sun Mon Tue Wed Thu Fri Sat", "1 2", "3 4 5 6 7 8 9"]
  expect tab.count(css("[role=row]:nth-child(2) > :nth-child(6) .day", text: "1")) == 1
}

test "a streak ends with a day that's missed, and a late capture doesn't mend it" {
  set_time_limit(180s)

  tab = open_at("2027-02-25T09:00:00Z")
  for (start, line) in [("PET BAT LAD", february_25), ("BUY DOE BOG", february_26)] {
    tab.click("Today's chase")
    expect standing(tab) == start
    send(tab, line)
    wait(24h)
  }

  expect totals(tab) == "2 | 2 | 2"
  wait(24h)
  expect totals(tab) == "0 | 2 | 2"
  choose_day(tab, "Feb 27")
  expect standing(tab) == "BEG RUN HUG"
  send(tab, february_27)
  expect entry(tab, "Feb 27") == "3 stars in 7 turns, late." and totals(tab) == "0 | 2 | 3"
  tab.click("Today's chase")
  send(tab, february_28)
  expect totals(tab) == "1 | 2 | 4"
}

test "a chase that's finished after midnight is late, and isn't the new day's" {
  tab = open_at("2027-02-28T23:58:00Z")
  tab.click("Today's chase")
  send(tab, february_28_first)
  tab.click("Journal")
  expect tab.is_disabled("Next month")
  wait(3m)
  expect tab.is_enabled("Next month")
  tab.press("escape")
  send(tab, february_28_rest)
  expect entry(tab, "Feb 28") == "3 stars in 4 turns, late." and totals(tab) == "0 | 0 | 1"
  expect entry(tab, "Mar 1") == "Not caught." and not is_marked(tab)
  if each(false, true) { choose_day(tab, "Mar 1") } else { tab.click("Today's chase") }
  expect standing(tab) == "PAN BID PIT"
}

test "two dates that draw one chase share its turns, and only the last one chosen gets the result" {
  set_time_limit(120s)

  tab = open_tab("/")
  choose_day(tab, "Jan 20")
  send(tab, february_28_first)
  choose_day(tab, "Feb 28")
  expect standing(tab) == "HIT HOP POT" and text_of(tab, ".terms h2") == "The Chase of Feb 28, 2027"
  expect entry(tab, "Jan 20") == "Under way." and entry(tab, "Feb 28") == "Under way."
  choose(tab, "Tea Room", "One More Cup")
  tab.reload()
  tab.visit("/?chase=tearoom-hit-hip-pop")
  send(tab, february_28_rest)
  expect entry(tab, "Feb 28") == "3 stars in 4 turns, late."
    and entry(tab, "Jan 20") == "Not caught."

  // Once it's won, the other date begins it afresh.
  choose_day(tab, "Jan 20")
  expect standing(tab) == "HIT HIP POP" and totals(tab) == "0 | 0 | 1"
}

test "the Journal marks the ten days that are kept, and dropping a chase drops no result" {
  set_time_limit(240s)

  tab = open_tab("/")
  tab.click("Today's chase")
  send(tab, march_1)
  for day in 1..=11 {
    choose_day(tab, "Feb {day}")
    play(tab, words_of(tab, ".reachable")[..3])
  }

  expect entry(tab, "Mar 1") == "3 stars in 6 turns, on the day."
  look_up(tab, "Feb 1")
  expect tab.texts(css(".day:has(.under-way)")) == List.filled_by(10, at => "{at + 2}")
}

test "the Journal is worked by the keys alone" {
  tab = open_tab("/")
  tab.press_in("Journal", "enter")
  for (key, day) in [
    ("right", "Mar 1"), ("left", "Feb 28"), ("up", "Feb 21"), ("pageup", "Jan 21"),
    ("home", "Jan 1"), ("left", "Jan 1"), ("end", "Jan 31"), ("pagedown", "Feb 28"),
    ("down", "Mar 1"), ("up", "Feb 22"), ("right", "Feb 23"),
  ] {
    tab.press(key)
    expect tab.is_focused(css(".day[aria-label^='{day},']")) and tab.is_visible("Play {day}")
  }

  press_keys(tab, "shift+tab shift+tab enter enter")
  expect tab.is_focused("Previous month") and text_of(tab, "#month") == "January 2027"
  press_keys(tab, "tab tab left tab")
  expect tab.is_focused("Play Jan 22")
  press_keys(tab, "shift+tab left left enter")
  expect tab.count(css("dialog")) == 0 and standing(tab) == "HIT HIP POP"
}

test "only a capturing move that's made on the day counts as on the day" {
  set_time_limit(120s)

  tab = open_tab("/?day=2027-03-01")
  move_to_zone(tab, "Pacific/Honolulu")
  send(tab, march_1)
  expect totals(tab) == "0 | 0 | 0"

  // Midnight comes to Honolulu. Bringing the capture back isn't a move.
  wait(1h)
  tab.click("Start over")
  tab.click("Undo")
  tab.reload()
  expect entry(tab, "Mar 1") == "3 stars in 6 turns, late." and totals(tab) == "0 | 0 | 1"
  tab.click("Undo")
  send(tab, "Pike to MEN")
  expect entry(tab, "Mar 1") == "3 stars in 6 turns, on the day." and totals(tab) == "1 | 1 | 1"
}

test "today's chase that was caught early costs no streak, and isn't marked until it's caught again" {
  set_time_limit(120s)

  tab = open_at("2027-02-28T09:00:00Z")
  tab.click("Today's chase")
  send(tab, february_28)
  wait(24h)
  tab.click("Today's chase")
  move_to_zone(tab, "Pacific/Honolulu")
  send(tab, march_1)
  wait(1h)
  expect entry(tab, "Mar 1") == "3 stars in 6 turns, late." and totals(tab) == "1 | 1 | 2"
  expect text_of(tab, ".streak") == "Streak: 1 day" and not is_marked(tab)
  tab.click("Today's chase")
  send(tab, march_1)
  expect totals(tab) == "2 | 2 | 2" and is_marked(tab)
}

test "a day that draws a named chase is still that chase, and loses its day if it's chosen by name" {
  is_by_name = each(false, true)
  tab = open_at("2034-03-28T09:00:00Z")
  tab.click("Today's chase")
  tab.click("Hint")
  if is_by_name { choose(tab, "Tea Room", "The Long Adjournment") }
  expect follow_hints(tab) == 8
  expect is_marked(tab) != is_by_name and text_of(tab, ".tally") == "2 of 75 stars"
}

test "with a clock that's before 2027, there's a chase for today but no day in the Journal" {
  tab = open_at("2026-12-31T09:00:00Z")
  tab.click("Today's chase")
  expect follow_hints(tab) > 0 and not is_marked(tab)
  tab.click("Journal")
  expect text_of(tab, ".totals dd, #month") == "0 | 0 | 0 | January 2027"
  expect tab.count(css(".day:enabled, .entry")) == 0
  expect tab.is_disabled("Previous month") and tab.is_disabled("Next month")
}
