// Page tests of play in several tabs of one browser. Unless a test sets the clock, it's 09:00 on
// March 1, 2027.
import clock { FakeClock }
import random
import test_tabs { BrowserTab, css, open_blank_tab, open_tab, wait }
import ./helpers/calendar { choose_day, entry, is_marked, move_to_zone, open_at, totals }
import ./helpers/lines { february_28, february_28_first, february_28_rest, march_1 }
import ./helpers/referee { Referee, Stand }
import ./helpers/saves { Saved, kept_key, store_kept }
import ./helpers/steps {
  choose, click_word, honors, one_more_cup, play, position, send, standing, text_of, three_stars,
  type_words, under_way,
}

with test_tabs, Clock = FakeClock()

const caught_up = "This tab has caught up with your play in another."

test "two tabs keep a chase each" {
  set_time_limit(120s)

  (first, second) = (open_tab("/"), open_tab("/"))
  choose(first, "Cellars", "The Filibuster")
  play(first, "HUG")
  choose(second, "Tea Room", "One More Cup")
  play(second, "HOT")
  play(first, "RUG")
  third = open_tab("/")
  expect third.is_visible("The Filibuster") and standing(third) == "RUG HIM BIG"
  choose(third, "Tea Room", "One More Cup")
  expect position(third) == "SAP HOT HIP, 4 turns left"
}

test "three tabs that move at the same moment each keep their own chase" {
  set_time_limit(120s)

  games = [
    ("cloakroom-pin-big-ban", "PEN BEG"), ("cloakroom-bin-pig-pan", "BAN PAN"),
    ("cloakroom-pen-big-tan", "PEG PEN"),
  ]

  tabs = games.map(((code, _)) => open_tab("/?chase={code}"))
  for turn in 0..2 {
    for at, tab in tabs { click_word(tab, games[at].1.words().list()[turn]) }
    wait(600ms)
  }

  left = tabs.map(position)
  for at, (code, _) in games {
    tabs[0].visit("/?chase={code}")
    expect position(tabs[0]) == left[at] and tabs[0].count(css(".record li")) == 2
  }
}

test "a reload resumes the chase that was last played in any tab" {
  (first, second) = (open_tab("/"), open_tab("/"))
  choose(second, "Tea Room", "One More Cup")
  play(second, "HOT")
  expect standing(first) == "PIN BIG BAN"
  play(first, "PEN")
  expect standing(second).starts_with("SAP HOT")
  second.reload()
  expect standing(second) == "PEN BIG TAN" and text_of(second, ".turns-left") == "3 turns left"
}

test "stars that are earned in two tabs add up" {
  (first, second) = (open_tab("/"), open_tab("/"))
  choose(second, "Cloakroom", "Just Fetching My Hat")
  play(first, "PAN")
  second.click("Pike to BAN")
  wait(600ms)
  play(first, "BAN")
  play(second, "PAN PEN")
  expect text_of(first, ".tally") == "6 of 75 stars"
    and text_of(second, ".tally") == "6 of 75 stars"
}

test "two tabs keep a result each, and a day that the clock goes back from waits until it comes" {
  set_time_limit(120s)

  (first, second) = (open_tab("/"), open_tab("/"))
  choose_day(first, "Feb 28")
  second.click("Today's chase")
  send(first, february_28)
  send(second, march_1)
  third = open_tab("/")
  expect totals(third) == "1 | 1 | 2" and entry(third, "Feb 28") == "3 stars in 4 turns, late."
  third.click("Journal")
  move_to_zone(third, "Pacific/Honolulu")
  wait(1m)
  expect text_of(third, "#month, .totals dd") == "0 | 0 | 1 | February 2027"
  expect third.is_disabled("Next month")
  third.press("escape")

  // A tab that comes back into sight doesn't wait for the next minute.
  move_to_zone(third, "UTC")
  third.hide()
  third.show()
  expect totals(third) == "1 | 1 | 2" and entry(third, "Mar 1") == "3 stars in 6 turns, on the day."
}

test "two tabs that catch one day at the same moment each keep their capture" {
  set_time_limit(120s)

  first = open_tab("/?day=2027-03-01")
  send(first, march_1.cut_last(',').0)
  second = open_tab("/?day=2027-03-01")
  second.click("Hint")
  for tab in [second, first] { tab.click("Pike to MEN") }
  expect first.stored_keys(:local).count(key => key.contains(".result.")) == 2
  second.reload()
  expect entry(second, "Mar 1") == "3 stars in 6 turns, on the day."
}

test "Today's chase is marked from its capture until midnight, in every tab" {
  (tab, other) = (open_at("2027-02-28T23:58:30Z"), open_tab("/"))
  tab.click("Today's chase")
  send(tab, february_28.cut_last(',').0)
  expect not is_marked(tab) and not is_marked(other)
  send(tab, "Pike to POT")
  expect is_marked(tab) and is_marked(other)
  tab.reload()
  wait(85s)
  expect is_marked(tab) and is_marked(other)
  wait(3s)
  expect not is_marked(tab) and not is_marked(other)
}

test "the latest played is listed first, and the open paper follows another tab's play" {
  (first, second) = (open_tab("/?chase=cloakroom-pen-big-tan"), open_blank_tab())
  play(first, "BEG")
  second.visit("/?chase=cloakroom-big-pin-ban")
  second.click("Mace to PAN")

  // Opening a chase doesn't bring it to the top.
  first.click("All chases")
  first.click(css(".other small", text: "From PEN, BIG, TAN"))
  first.reload()
  second.click("All chases")
  expect text_of(second, ".other small") == "From BIG, PIN, BAN | From PEN, BIG, TAN"
  play(first, "BIG")
  expect text_of(second, ".other small") == "From PEN, BIG, TAN | From BIG, PIN, BAN"
  expect text_of(second, ".played") == "Under way: 2 turns played | Under way: 1 turn played"
  first.click("Start over")
  wait(600ms)
  expect text_of(second, ".other small") == "From BIG, PIN, BAN"
}

test "an open Journal follows another tab's play, and leaves out a chase that can't be played back" {
  (tab, other) = (open_tab("/"), open_tab("/"))
  tab.click("Journal")
  other.click("Today's chase")
  expect tab.is_visible("Not caught.")
  send(other, march_1)
  expect tab.is_visible("3 stars in 6 turns, on the day.")
  other.click("Undo")
  wait(1s)
  expect tab.is_visible("3 stars in 6 turns, on the day. Under way again.")
  key = kept_key("library-pan-bid-pit")
  tab.store(:local, key, (tab.stored(:local, key) else panic("it's kept")).replace("MAN", "LID"))
  expect tab.is_visible("3 stars in 6 turns, on the day.")
}

test "of two tabs on one chase, choosing it in either gives what's kept" {
  (first, second) = (open_tab("/"), open_tab("/"))
  play(first, "PEN BEG")

  // The first press only catches up.
  play(second, "PAN")
  second.click("Start over")
  play(second, "PAN")
  if each(false, true) { choose(first, "Tea Room", "One More Cup") }
  choose(first, "Cloakroom", "A Modest Refusal")
  expect position(first) == "PAN BIG BAN, 3 turns left"

  // It's won in the second tab, so the first has nothing to carry on with.
  play(second, "BAN")
  choose(first, "Cloakroom", "A Modest Refusal")
  expect position(first) == "PIN BIG BAN, 4 turns left"
}

test "of two tabs that have one chase with different limits, the first to play is kept with its own" {
  set_time_limit(120s)

  (usual, dared) = (open_tab(one_more_cup), open_tab("{one_more_cup}&turns=9"))
  (first, last, limit) = if each(false, true) { (usual, dared, 5) } else { (dared, usual, 9) }
  for tab in [first, last] { tab.click("Mace to HOT") }
  wait(600ms)
  for tab in [first, last] {
    expect position(tab) == "SAP HOT HIP, {limit - 1} turns left"
  }

  expect under_way(last, "Tea Room").contains("Within {limit} turns")
  choose(last, "Tea Room", "One More Cup")
  expect position(last) == "SAP HOT HIP, {limit - 1} turns left"

  // The other tab plays the very same turn, within another limit.
  last.click("Start over")
  last.visit("{one_more_cup}&turns=4")
  send(last, "Mace to HOT")
  first.click("Undo")
  expect position(first) == "SAP HOT HIP, 3 turns left"
}

test "a tab that was left open catches up with today's chase, and costs it no turn and no star" {
  set_time_limit(120s)

  (first, second) = (open_tab("/"), open_tab("/"))
  for tab in [first, second] { tab.click("Today's chase") }
  send(second, "Pike to PAT, Mace to BIN, Mace to PIN")
  first.click(each("Hint", "Pike to PAT"))
  expect position(first) == "PAT PIN MEN, 5 turns left"
  expect text_of(first, ".caption") == caught_up and first.count(css(".hint-ring")) == 0
  send(first, "Pike to MAT, Pike to MAN, Pike to MEN")
  expect honors(first) == three_stars
  expect first.stored_keys(:local).has("reluctant-speaker.result.2027-03-01.3.6.on-the-day")
}

test "Undo catches up before it takes back a turn, unless the other tab has caught him" {
  set_time_limit(120s)

  first = open_tab("/")
  choose(first, "Tea Room", "One More Cup")
  send(first, "Mace to HOT")
  second = open_tab("/")
  choose(second, "Tea Room", "One More Cup")
  send(second, "Pike to SIP")
  if each(false, true) {
    send(second, "Pike to HIP")
    send(first, "Pike to SIP")
    expect position(first) == "SIP HOT HIP, 3 turns left" and not first.is_visible(caught_up)
  } else {
    first.click("Undo")
    expect position(first) == "SIP HOT HIP, 3 turns left" and first.is_visible(caught_up)
    first.click("Undo")
    expect position(first) == "SAP HOT HIP, 4 turns left" and not first.is_visible(caught_up)
  }
}

test "a typed word that's refused doesn't catch up, and one that's allowed does no more than that" {
  set_time_limit(120s)

  (first, second) = (open_tab(one_more_cup), open_tab(one_more_cup))
  send(second, "Mace to HOT")
  type_words(first, "cat")
  expect text_of(first, ".caption") == "CAT isn't on this map." and standing(first) == "SAP POT HIT"
  type_words(first, "hot")
  expect text_of(first, ".caption") == caught_up and position(first) == "SAP HOT HIP, 4 turns left"
  type_words(first, "sip hip")
  expect honors(first) == three_stars
}

test "a limit that's the usual one is nothing to catch up with, even if it was saved as a dare" {
  tab = open_tab("/")
  send(tab, "Pike to PEN")
  store_kept(tab, Saved { code: "cloakroom-pin-big-ban", order: "Pike to PEN", dare: 4 })
  send(tab, "Mace to BEG")
  expect position(tab) == "PEN BEG TAN, 2 turns left" and not tab.is_visible(caught_up)
}

test "a tab that catches up keeps its own title and day, and what a reload resumes stays as it was" {
  set_time_limit(120s)

  (first, second) = (open_tab("/?day=2027-02-28"), open_tab("/?day=2027-01-20"))
  send(second, february_28_first)
  choose(second, "Tea Room", "One More Cup")
  first.click("Hint")
  expect text_of(first, ".terms h2, .caption") == "{caught_up} | The Chase of Feb 28, 2027"
  second.reload()
  expect text_of(second, ".terms h2") == "One More Cup"
  send(first, february_28_rest)
  expect first.stored_keys(:local).filter(key => key.contains(".result."))
    == ["reluctant-speaker.result.2027-02-28.3.4.late"]
}

test "a tab whose turns couldn't be stored catches up with another's, and never with its own old ones" {
  set_time_limit(120s)

  (was_stored, is_chosen_again) = (each(true, false), each(false, true))
  first = open_tab("/")
  first.set_storage_full(not was_stored)
  send(first, "Pike to PEN")
  first.set_storage_full(true)
  send(first, "Mace to BEG, Mace to BIG")
  expect position(first) == "PEN BIG TAN, 1 turn left"
  first.set_storage_full(false)

  second = open_tab("/")
  if was_stored { second.click("Undo") }
  send(second, "Pike to PAN")
  if is_chosen_again { choose(first, "Cloakroom", "A Modest Refusal") } else { first.click("Undo") }
  expect position(first) == "PAN BIG BAN, 3 turns left"

  // The turns that it gave up don't come back once nothing is kept.
  second.click("Start over")
  send(first, "Pike to BAN")
  expect honors(first) == three_stars
}

test "a tab doesn't give up turns that couldn't be stored just by listing another's" {
  set_time_limit(120s)

  first = open_tab("/")
  first.set_storage_full(true)
  send(first, "Pike to PEN, Mace to BEG")
  first.set_storage_full(false)
  second = open_tab("/")
  send(second, "Pike to PAN")
  expect under_way(first, "Cloakroom").ends_with("1 turn played")
  second.click("Start over")
  choose(first, "Cloakroom", "A Modest Refusal")
  expect position(first) == "PEN BEG TAN, 2 turns left"
}

// A plain model of A Modest Refusal in two tabs, written from the README. `stands` has the start,
// and then the end of each turn.
data Play { stands: List<Stand>, limit: Int, has_had_hint: Bool = false }
data Seat { tab: BrowserTab, play: Play, wiped: Play? = none }
data Desk { referee: Referee, seats: List<Seat>, kept: Play? = none }

type Press = good_move | bad_move | typed_move | hint | undo | go_back | start_over

// The second tab has a dare of `limit` turns, unless that's the usual 4.
fn Desk.new(limit: Int) -> Desk {
  referee = Referee(:cloakroom)
  start = referee.stand_of("PIN BIG BAN")
  seats: List<Seat> = [4, limit].map(turns => Seat {
    tab: open_tab("/?chase=cloakroom-pin-big-ban&turns={turns}"),
    play: Play { stands: [start], limit: turns },
  })

  Desk { referee, seats }
}

fn Play.played(self) -> Int { @stands.size - 1 }

fn Play.now(self) -> Stand { @stands[@played()] }

fn Play.is_over(self, referee: Referee) -> Bool { referee.par(@now()) == 0 or @played() == @limit }

fn Play.is_winnable(self, referee: Referee) -> Bool { @played() + referee.par(@now()) <= @limit }

// Makes the press in the tab, if the page offers it, and gives the play that it asks for.
fn Seat.press(self, press: Press, referee: Referee) -> Play? {
  var play = copy @play
  match press {
    :good_move | :bad_move | :typed_move => {
      if play.is_over(referee) { return none }
      moves = referee.moves(play.now()).sorted_by(moved => referee.lasts(moved))
      moved = moves[if press == :bad_move { moves.size - 1 } else { 0 }]
      (usher, word) = referee.order(play.now(), moved)
      if press != :good_move { @tab.click(usher) }
      match press {
        :good_move => @tab.click("{usher} to {word}")
        :bad_move => click_word(@tab, word)
        else => type_words(@tab, word)
      }

      play.stands.push(referee.reply(moved))
    }
    :hint => {
      if play.is_over(referee) { return none }
      @tab.click("Hint")
      if play.is_winnable(referee) { play.has_had_hint = true }
    }
    :undo => {
      if @wiped is none and play.played() == 0 { return none }
      @tab.click("Undo")
      if @wiped is some(wiped) { return wiped }
      _ = play.stands.pop()
    }
    :go_back => {
      button = css(".caption button, .verdict > button")
      if @tab.count(button) == 0 { return none }
      @tab.click(button)
      while not play.is_winnable(referee) { _ = play.stands.pop() }
    }
    :start_over => {
      if play.played() == 0 and not play.has_had_hint { return none }
      @tab.click("Start over")
      play = Play { stands: [play.stands[0]], limit: play.limit }
    }
  }

  play
}

// Returns whether the tab caught up.
fn Desk.press(edit self, at: Int, press: Press) -> Bool {
  seat = copy @seats[at]
  asked = seat.press(press, @referee) else return false
  is_behind = @kept is not none and @kept != seat.play
  if is_behind {
    @seats[at] = Seat { tab: seat.tab, play: @kept else panic("it's behind something") }
  } else if press != :hint or asked.is_winnable(@referee) {
    @seats[at] = Seat {
      tab: seat.tab,
      play: asked,
      wiped: if press == :start_over { seat.play } else { none },
    }

    is_under_way = @referee.par(asked.now()) > 0 and (asked.played() > 0 or asked.has_had_hint)
    @kept = if is_under_way { asked } else { none }
  }

  wait(3s)
  @check(at)
  expect seat.tab.is_visible(caught_up) == is_behind
  is_behind
}

fn Desk.check(self, at: Int) {
  (tab, play) = (@seats[at].tab, @seats[at].play)
  (words, left) = (@referee.words_of(play.now()), play.limit - play.played())
  expect position(tab) == "{words}, {left.with_noun("turn", "turns")} left"
  expect tab.is_enabled("Undo") == (play.played() > 0 or @seats[at].wiped is not none)

  // What's stored is read as plain text, so that the page's own reader has no say.
  stored = tab.stored(:local, kept_key("cloakroom-pin-big-ban"))
  expect (stored is none) == (@kept is none)
  if stored is some(text) and @kept is some(kept) {
    expect text.split_text(`"usher"`).list().size == kept.stands.size
    expect text.contains(`"has_had_hint":true`) == kept.has_had_hint
    expect text.contains(`"dare":` + "{kept.limit}") == (kept.limit != 4)
  }
}

test "each kind of press catches up first, whether the turns, the hint or the limit differ" {
  set_time_limit(120s)

  // The first tab makes the first presses, the second the next, and then the first makes the last.
  (limit, firsts, seconds, last): (Int, List<Press>, List<Press>, Press) = each(
    (4, [], [:hint], :good_move),
    (4, [:bad_move], [:hint, :undo, :good_move], :bad_move),
    (6, [], [:good_move], :typed_move),
    (4, [:bad_move, :bad_move], [:hint, :start_over, :good_move], :hint),
    (6, [:good_move, :start_over], [:good_move], :undo),
    (4, [:bad_move, :bad_move, :hint], [:hint, :undo], :go_back),
    (4, [:bad_move, :bad_move, :bad_move, :bad_move], [:hint, :undo], :go_back),
    (4, [:hint], [:hint, :bad_move, :bad_move, :bad_move, :bad_move], :start_over),
    (4, [:good_move, :good_move], [:hint], :start_over),
  )
  var desk = Desk(limit)
  for press in firsts { _ = desk.press(0, press) }
  for press in seconds { _ = desk.press(1, press) }
  expect desk.press(0, last)
  expect not desk.press(0, :undo)
}

test "after random presses in two tabs, neither has overwritten play that it hadn't caught up with" {
  set_time_limit(120s)

  var rng = random.stream(each(0..3), 0)
  var desk = Desk(each(4, 6)), at = 0, catch_ups = 0
  for _ in 0..40 {
    if rng.below(3) == 0 { at = 1 - at }
    if desk.press(at, Press.all[rng.below(Press.all.size)]) { catch_ups += 1 }
  }

  expect catch_ups > 0
}
