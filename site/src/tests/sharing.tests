// Page tests of copying a link, a dare or a day's result. Unless a test sets the clock, it's 09:00
// on March 1, 2027.
import clock { FakeClock }
import test_tabs { BrowserTab, css, open_tab, wait }
import /site/src/sharing { Copier }
import ./helpers/calendar { choose_day, entry, open_at }
import ./helpers/lines { february_28, february_28_with_a_slip }
import ./helpers/screen { resize }
import ./helpers/steps {
  choose, copy_link, honors, one_more_cup, play, position, send, standing, text_of, three_stars,
  warnings,
}

with test_tabs, Clock = FakeClock()

test "a copied link opens the start of the same chase for a friend" {
  tab = open_tab("/")
  choose(tab, "Tea Room", "One More Cup")
  play(tab, "HOT")
  tab.click("Copy a link to this chase")
  expect tab.copied() is some(link) and link.ends_with("/?chase=tearoom-sap-pot-hit")
  expect warnings(tab) == "A link to this chase has been copied."

  friend = open_tab("/?chase=tearoom-sap-pot-hit", browser: "friend")
  expect friend.is_visible("One More Cup") and standing(friend) == "SAP POT HIT"
  expect friend.address() == "/"
  friend.reload()
  expect standing(friend) == "SAP POT HIT"

  // Whoever sent it keeps the turn that they've played.
  tab.visit("/?chase=tearoom-sap-pot-hit")
  expect standing(tab).starts_with("SAP HOT")
}

test "a friend is dared to match a capture, and earns the chase's stars by it" {
  set_time_limit(120s)

  line = "Mace to HOT, Pike to SIP, Pike to HIP"
  tab = open_tab("/")
  choose(tab, "Tea Room", "One More Cup")
  send(tab, line)
  wait(3s)
  link = copy_link(tab, "Dare a friend")
  expect link == "/?chase=tearoom-sap-pot-hit&turns=3" and tab.count(css("textarea")) == 0
  expect tab.is_visible("A link to your dare has been copied.")

  friend = open_tab(link, browser: "friend")
  expect text_of(friend, ".terms h2, .promise")
    == "One More Cup | Catch him within 3 turns. It can be done in 3."
  expect standing(friend) == "SAP POT HIT"
  expect copy_link(friend, "Copy a link to this chase") == one_more_cup
  send(friend, line)
  expect honors(friend) == three_stars and text_of(friend, ".tally") == "3 of 75 stars"
  choose(friend, "Tea Room", "One More Cup")
  expect position(friend) == "SAP POT HIT, 5 turns left"
}

test "a dare from a day's capture has the turns that it took, and gives the friend no day" {
  set_time_limit(120s)

  tab = open_tab("/")
  tab.click("Journal")
  tab.press("left")
  tab.click("Play Feb 28")
  send(tab, february_28_with_a_slip)
  wait(3s)
  link = copy_link(tab, "Dare a friend")
  expect link == "/?chase=tearoom-hit-hip-pop&turns=5"

  friend = open_tab(link, browser: "friend")
  expect text_of(friend, ".promise") == "Catch him within 5 turns. It can be done in 4."
  send(friend, february_28_with_a_slip)
  expect honors(friend) == "Caught in time | Without a hint"
  expect text_of(friend, ".turns-left") == "0 turns left"
  friend.click("Journal")
  expect text_of(friend, ".totals dd") == "0 | 0 | 0"
}

fn copy_result(tab: BrowserTab) -> List<Text> {
  wait(3s)
  tab.click("Copy my result")
  (tab.copied() else panic("nothing was copied")).lines().map(line => Text(line))
}

test "a day keeps its best capture, and what's copied is the one that has just been made" {
  set_time_limit(180s)

  tab = open_at("2027-02-28T09:00:00Z")
  tab.click("Today's chase")
  tab.click("Copy a link to this chase")
  lines: List<Text> = [
    "The Reluctant Speaker, Feb 28, 2027",
    "Caught in 5 turns (it can be done in 4) ★★☆",
    "🟩🟩🟨🟩🟩",
    "{(tab.copied() else "").cut('?').0}?day=2027-02-28",
  ]

  send(tab, february_28_with_a_slip)
  expect copy_result(tab) == lines and lines[3].starts_with("http")
  expect text_of(tab, ".streak") == "Streak: 1 day" and tab.count(css("textarea")) == 0
  expect entry(tab, "Feb 28") == "2 stars in 5 turns, on the day."
  tab.click("Today's chase")
  tab.click("Hint")
  send(tab, february_28)
  expect entry(tab, "Feb 28") == "2 stars in 4 turns, on the day."
  expect copy_result(tab)[1..3] == ["Caught in 4 turns (it can be done in 4) ★★☆", "🟩🟩🟩🟩"]
  wait(24h)
  for line in [february_28, february_28_with_a_slip] {
    choose_day(tab, "Feb 28")
    send(tab, line)
    expect entry(tab, "Feb 28") == "3 stars in 4 turns, on the day."
  }

  tab.reload()
  expect copy_result(tab) == lines
}

data RefusingCopier {}

RefusingCopier is Copier {
  fn write(self, _text: Str) -> Copier.write { :refused }
}

test "a link that the browser won't copy is shown, and stays" with Copier = RefusingCopier {} {
  tab = open_tab("{one_more_cup}&turns=4")
  tab.click("Copy a link to this chase")
  said = warnings(tab)
  expect said.starts_with("The browser wouldn't copy the link. It's http")
    and said.ends_with(one_more_cup)
  wait(2m)
  expect warnings(tab) == said
}

test "a dare that the browser won't copy is shown in place of the result, even on a small phone"
    with Copier = RefusingCopier {} {
  tab = open_tab("/?day=2027-02-28")
  screen = resize(tab, (320, 568))
  tab.set_reduced_motion(true)
  send(tab, february_28)
  wait(3s)
  tab.click("Copy my result")
  tab.click("Dare a friend")
  link = tab.value(css("textarea"))
  expect link.starts_with("http") and link.ends_with("/?chase=tearoom-hit-hip-pop&turns=4")
  expect tab.is_focused(css("textarea")) and screen.shows(".verdict")
  expect not tab.overflows_horizontally(css("html, .verdict")) and warnings(tab) == ""
}

test "a result that the browser won't copy is shown, even on a small phone"
    with Copier = RefusingCopier {} {
  tab = open_tab("/?day=2027-02-28")
  tab.resize(320, 568)
  tab.set_reduced_motion(true)
  send(tab, february_28)
  wait(3s)
  tab.click("Copy my result")
  expect tab.value(css("textarea")).starts_with(
    "The Reluctant Speaker, Feb 28, 2027\nCaught in 4 turns (it can be done in 4) ★★★\n🟩🟩🟩🟩\nhttp"
  )
  box = tab.bounding_box(css("textarea"))
  expect tab.is_focused(css("textarea")) and box.y >= 0.0 and box.y + box.height < 569.0
  expect not tab.overflows_horizontally(css("html, .verdict"))
}
