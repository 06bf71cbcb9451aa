// Steps and readings for the Journal, and for the player's date.
import clock { FakeClock }
import test_tabs { BrowserTab, css, open_blank_tab, open_tab }
import time
import ./steps { text_of }

with Clock = FakeClock()

// It has to come before any other tab is opened, in a test that has a FakeClock.
pub fn open_at(moment: Str) -> BrowserTab {
  Clock.jump_after(0s, (time.parse(moment) else panic("{moment} isn't a time")) - Clock.now())
  open_tab("/")
}

pub fn is_marked(tab: BrowserTab) -> Bool { tab.is_visible(css("nav .caught svg")) }

// Opens the Journal, and picks out a day such as "Feb 28".
pub fn look_up(tab: BrowserTab, day: Str) {
  tab.click("Journal")
  button = css(".day[aria-label^='{day},']")
  for _ in 0..2 {
    if tab.count(button) == 0 { tab.click("Previous month") }
  }

  tab.click(button)
}

pub fn choose_day(tab: BrowserTab, day: Str) {
  look_up(tab, day)
  tab.click("Play {day}")
}

// What the Journal says of a day. The day's square has to show the same.
pub fn entry(tab: BrowserTab, day: Str) -> Text {
  look_up(tab, day)
  said = text_of(tab, ".entry span:not(.sr-only)")
  picked = "[aria-selected=true]"
  expect tab.name_of(css("{picked} .day")) == "{text_of(tab, ".entry b")}. {said}"
  expect tab.count(css("{picked} .won")) == (said[..1].to_int() else 0)
  expect tab.is_visible(css("{picked} .on-the-day")) == said.contains("on the day")
  expect tab.is_visible(css("{picked} .late")) == said.contains("late")
  expect tab.is_visible(css("{picked} .under-way")) == said.contains("Under way")
  tab.press("escape")
  said
}

// The streak, the longest streak and the days caught.
pub fn totals(tab: BrowserTab) -> Text {
  tab.click("Journal")
  figures = text_of(tab, ".totals dd")
  tab.press("escape")
  figures
}

// A browser's tabs share its zone, and an open one notices a new zone at its next key. At 09:00 UTC
// on March 1, it's still February 28 in Honolulu.
pub fn move_to_zone(tab: BrowserTab, zone: Str) {
  settings = open_blank_tab()
  settings.set_time_zone(zone)
  settings.visit("/")
  settings.close()
  tab.press("shift")
}
