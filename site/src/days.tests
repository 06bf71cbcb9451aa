// Page tests of the days' chases and their results. Unless a test sets the clock, it's 09:00 on
// March 1, 2027.
import clock { FakeClock }
import test_tabs { BrowserTab, css, open_blank_tab, open_tab, wait }
import time
import ./steps { choose, standing, text_of }

with test_tabs, Clock = FakeClock()

// Each of these takes the fewest turns.
const march_1 = "Pike to PAT, Mace to BIN, Mace to PIN, Pike to MAT, Pike to MAN, Pike to MEN"
const february_28 = "Mace to HOP, Pike to HAT, Pike to PAT, Pike to POT"

fn send(tab: BrowserTab, orders: Str) {
  for order in orders.split(',') {
    tab.click(order.trim())
    wait(600ms)
  }
}

// It has to come before any other tab is opened.
fn open_at(moment: Str) -> BrowserTab {
  Clock.jump_after(0s, (time.parse(moment) else panic("{moment} isn't a time")) - Clock.now())
  open_tab("/")
}

fn is_marked(tab: BrowserTab) -> Bool { tab.is_visible(css("nav .caught svg")) }

test "Today's chase is marked from its capture until midnight, in every tab" {
  (tab, other) = (open_at("2027-02-28T23:58:30Z"), open_tab("/"))
  tab.click("Today's chase")
  send(tab, "Mace to HOP, Pike to HAT, Pike to PAT")
  expect not is_marked(tab) and not is_marked(other)
  send(tab, "Pike to POT")
  expect is_marked(tab) and is_marked(other)
  tab.reload()
  wait(85s)
  expect is_marked(tab) and is_marked(other)
  wait(3s)
  expect not is_marked(tab) and not is_marked(other)
}

test "a saved day only counts if the chase is that day's own" {
  (code, orders, counts) = each(
    ("library-pan-bid-pit", march_1, true),
    ("library-pan-bid-pen", "Pike to PEN", false),
    ("cloakroom-pan-big-ban", "Pike to BAN", false),
  )
  tab = open_blank_tab()
  tab.store(
    :local,
    "reluctant-speaker.bookmark",
    `{"title":"Mine","day":"2027-03-01","code":"` + code + `"}`,
  )
  tab.visit("/")
  send(tab, orders)
  wait(3s)
  expect tab.is_visible("Dragged to the Chair!") and is_marked(tab) == counts
}

test "a chase from before the Journal has no day until it's chosen by one" {
  is_chosen = each(false, true)
  tab = open_blank_tab()
  bookmark = `{"title":"The Chase of Mar 1, 2027","code":"library-pan-bid-pit","orders":[{"usher":"pike","word":"PAT"}],"has_had_hint":false}`
  tab.store(:local, "reluctant-speaker.bookmark", bookmark)
  tab.store(
    :local,
    "reluctant-speaker.chase.library-pan-bid-pit",
    `{"played":1,"bookmark":` + bookmark + "}",
  )
  tab.visit("/")
  if is_chosen { tab.click("Today's chase") }
  choose(tab, "Tea Room", "One More Cup")
  tab.click("All chases")
  tab.click("Library")
  tab.click(css(".other"))
  send(tab, march_1.cut(',').1 else "")
  wait(3s)
  expect tab.is_visible("Dragged to the Chair!") and is_marked(tab) == is_chosen
}

test "if the browser won't store a result, the page says so, and has it until a reload" {
  is_full = each(false, true)
  tab = open_tab("/")
  tab.click("Today's chase")
  tab.set_storage_full(is_full)
  send(tab, march_1)
  expect is_marked(tab)
  expect tab.is_visible(
    "The browser wouldn't store this result, so it will be lost when you leave the page."
  ) == is_full
  tab.reload()
  expect is_marked(tab) != is_full
}
