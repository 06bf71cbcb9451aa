// Page tests of leaving a chase and picking it up again, and of the limit of ten.
import test_tabs { BrowserTab, css, open_blank_tab, open_tab, wait }
import /site/src/palace { Place }
import ./helpers/saves { Saved, store_kept }
import ./helpers/steps {
  choose, honors, play, position, standing, text_of, three_stars, two_stars, under_way, words_of,
}

with test_tabs

test "a reload carries on with the same chase, its turns and its hint" {
  tab = open_tab("/")
  choose(tab, "Cloakroom", "Just Fetching My Hat")
  tab.click("Hint")
  tab.reload()
  play(tab, "BAN")
  tab.reload()
  expect tab.is_visible("Just Fetching My Hat") and standing(tab) == "BAN PIG PEN"
  expect text_of(tab, ".turns-left") == "4 turns left"
  play(tab, "PAN PEN")
  tab.reload()
  expect text_of(tab, ".earned .honor") == "Caught in time | In the fewest turns"
  tab.click("Undo")
  tab.reload()
  expect standing(tab) == "PAN PIG PEN"
}

test "a reload after Start over brings back neither the turns nor the hint" {
  tab = open_tab("/")
  tab.click("Hint")
  play(tab, "PEN")
  tab.click("Start over")
  tab.reload()
  expect standing(tab) == "PIN BIG BAN" and tab.is_disabled("Start over")
}

test "a glance at another chase costs no turn" {
  set_time_limit(120s)

  tab = open_tab("/")
  choose(tab, "Cellars", "The Filibuster")
  play(tab, "HUG RUG RUN")
  record = text_of(tab, ".record li")
  tab.click("Today's chase")
  tab.reload()
  expect under_way(tab, "Cellars") == "The Filibuster | Within 19 turns | Under way: 3 turns played"
  choose(tab, "Cellars", "The Filibuster")
  expect position(tab) == "RUN HIM PIG, 16 turns left"
  expect tab.count(css(".record li")) == 3 and text_of(tab, ".record li") == record
  tab.click("Undo")
  expect standing(tab) == "RUG HIM BIG"
}

test "a hint outlasts leaving the chase, and a chase that was won begins afresh" {
  tab = open_tab("/")
  tab.click("Hint")
  choose(tab, "Tea Room", "One More Cup")
  expect under_way(tab, "Cloakroom")
    == "A Modest Refusal | Within 4 turns | Under way: 0 turns played"
  choose(tab, "Cloakroom", "A Modest Refusal")
  play(tab, "PAN BAN")
  expect honors(tab) == two_stars and tab.is_visible("Not earned:")
  expect under_way(tab, "Cloakroom") == ""
  if each(true, false) {
    choose(tab, "Cloakroom", "A Modest Refusal")
  } else {
    tab.visit("/?chase=cloakroom-pin-big-ban")
  }

  expect position(tab) == "PIN BIG BAN, 4 turns left"
  play(tab, "PAN BAN")
  expect honors(tab) == three_stars
}

test "a chase that was lost is picked up at its defeat" {
  tab = open_tab("/")
  play(tab, "PEN BEG")
  tab.click("Hint")
  expect tab.is_visible("He can't be caught in time from here.")
  play(tab, "BIG BEG")
  choose(tab, "Tea Room", "One More Cup")
  expect not tab.is_visible("He got away!")
  choose(tab, "Cloakroom", "A Modest Refusal")
  expect tab.is_visible("He got away!") and tab.is_visible("Go back to turn 2")
  for _ in 0..4 { tab.click("Undo") }
  play(tab, "PAN BAN")
  expect honors(tab) == three_stars
}

test "Next chase, Today's chase and a link each carry on" {
  set_time_limit(120s)

  tab = open_tab("/?chase=cloakroom-bin-pig-pan")
  play(tab, "BAN")
  tab.click("Today's chase")
  tab.click("Hint")
  play(tab, words_of(tab, ".room:has(.hint-ring)"))
  todays = position(tab)
  tab.visit("/?chase=cloakroom-big-pin-ban")
  tab.click("Mace to PAN")

  choose(tab, "Cloakroom", "A Modest Refusal")
  expect position(tab) == "PIN BIG BAN, 4 turns left"
  play(tab, "PAN BAN")
  wait(3s)
  tab.click("Next chase")
  expect position(tab) == "BAN PIG PEN, 4 turns left"
  tab.click("Today's chase")
  expect position(tab) == todays and tab.count(css(".record li")) == 1
  tab.visit("/?chase=Cloakroom-BIG-pin-ban")
  expect position(tab) == "BIG PAN BAN, 3 turns left"
}

test "a linked chase is listed below its place's five, and isn't taken for its mirror image" {
  tab = open_tab("/?chase=cloakroom-big-pin-ban")
  tab.click("Mace to PAN")
  choose(tab, "Tea Room", "One More Cup")
  expect under_way(tab, "Tea Room") == ""
  expect under_way(tab, "Cloakroom")
    == "A Private Member's Chase | From BIG, PIN, BAN | Under way: 1 turn played"
  tab.click("All chases")
  tab.click("Cloakroom")
  expect tab.texts(css(".about b"))[4..] == ["The Wrong Umbrella", "A Private Member's Chase"]
  expect text_of(tab, ".surprise, dialog h3") == "Surprise me in the Cloakroom | Also under way"
  tab.click(css(".other"))
  expect position(tab) == "BIG PAN BAN, 3 turns left" and tab.count(css("dialog")) == 0
}

test "a capture that's taken back is under way again" {
  tab = open_tab("/")
  play(tab, "PAN BAN")
  tab.click("Undo")
  choose(tab, "Tea Room", "One More Cup")
  choose(tab, "Cloakroom", "A Modest Refusal")
  expect position(tab) == "PAN BIG BAN, 3 turns left"
}

// Eleven chases that have no names, in two places. In each, Pike can go to the second word.
const private_chases: List<(Text, Text)> = [
  ("cloakroom-pen-big-tan", "PEG"), ("cloakroom-pen-big-tag", "PEG"),
  ("tearoom-sap-pot-hip", "TAP"), ("cloakroom-pen-big-bag", "PEG"),
  ("cloakroom-pen-bin-tan", "PEG"), ("tearoom-sap-pot-hat", "TAP"),
  ("cloakroom-pen-bin-tag", "PEG"), ("cloakroom-pen-bin-bag", "PEG"),
  ("cloakroom-pen-pig-tan", "PEG"), ("cloakroom-pen-pig-tag", "PEG"),
  ("cloakroom-pen-pig-bag", "PEG"),
]

// The codes of the unnamed chases that the order paper lists in those two places.
fn listed(tab: BrowserTab) -> List<Text> {
  var codes = List<Text>()
  tab.click("All chases")
  for place in [Place.cloakroom, Place.tearoom] {
    tab.click(place.title)
    for line in tab.texts(css(".other small")) {
      codes.push(line.replace("From", place.name).replace(",", "").replace(" ", "-").lower_ascii())
    }
  }

  tab.press("escape")
  codes
}

fn as_listed(numbers: [Int]) -> List<Text> {
  numbers.map(at => private_chases[at].0).sorted_by(code => code.starts_with("tearoom"))
}

test "the eleventh unnamed chase that's played pushes out the first, and opening one pushes out none" {
  set_time_limit(180s)

  tab = open_tab("/")
  choose(tab, "Cellars", "The Filibuster")
  play(tab, "HUG")
  for (code, word) in private_chases {
    tab.visit("/?chase={code}")
    play(tab, word)
  }

  last_ten = as_listed([10, 9, 8, 7, 6, 5, 4, 3, 2, 1])
  expect listed(tab) == last_ten
  for _ in 0..3 {
    tab.click("All chases")
    tab.click("Tea Room")
    tab.click("Surprise me in the Tea Room")
  }

  tab.visit("/?chase={private_chases[0].0}")
  expect tab.count(css(".record li")) == 0 and listed(tab) == last_ten
  expect under_way(tab, "Cellars") == "The Filibuster | Within 19 turns | Under way: 1 turn played"
}

// The first `count` of them are stored, and the first was played longest ago.
fn open_with_kept(count: Int) -> BrowserTab {
  tab = open_blank_tab()
  for at, (code, word) in private_chases[..count] {
    store_kept(tab, Saved { code, order: "Pike to {word}" }, played: at)
  }

  tab.visit("/")
  tab
}

test "with ten kept, only the one that was played longest ago makes way, and only for an unnamed chase" {
  set_time_limit(120s)

  tab = open_with_kept(10)
  play(tab, "PEN")

  // A chase that's won in one turn is never under way.
  tab.visit("/?chase=cloakroom-pan-big-ban")
  play(tab, "BAN")
  tab.visit("/?chase={private_chases[0].0}")
  play(tab, "PEN")
  tab.click("Start over")
  tab.click("Undo")
  expect listed(tab) == as_listed([0, 9, 8, 7, 6, 5, 4, 3, 2, 1])
  tab.visit("/?chase={private_chases[10].0}")
  tab.click("Hint")
  expect listed(tab) == as_listed([10, 0, 9, 8, 7, 6, 5, 4, 3, 2])
}

test "a chase that can't be played back, or can't be stored, pushes nothing out" {
  set_time_limit(120s)

  is_full = each(false, true)
  tab = open_with_kept(if is_full { 10 } else { 9 })
  code = "tearoom-sap-pot-hop"
  store_kept(tab, Saved { code, order: "Pike to TON" }, played: 99)
  tab.visit("/?chase={private_chases[10].0}")
  tab.set_storage_full(is_full)
  play(tab, "PEG")
  tab.reload()
  expect listed(tab) == as_listed([if is_full { 9 } else { 10 }, 8, 7, 6, 5, 4, 3, 2, 1, 0])
}

test "a chase that's chosen is kept under its new title, with its turns and its place in the order" {
  tab = open_blank_tab()
  (todays, other) = ("library-pan-bid-pit", "library-pit-mat-lid")
  store_kept(tab, Saved { code: todays, order: "Pike to PAT" }, played: 1)
  store_kept(tab, Saved { code: other, order: "Pike to BIT" }, played: 2)
  tab.visit("/")
  tab.click("Today's chase")
  left = position(tab)
  choose(tab, "Tea Room", "One More Cup")
  tab.visit("/?chase={todays}")
  expect tab.is_visible("The Chase of Mar 1, 2027") and position(tab) == left
  expect left.starts_with("PAT BID")
  tab.click("All chases")
  expect text_of(tab, ".other b") == "Mine | The Chase of Mar 1, 2027"
}
