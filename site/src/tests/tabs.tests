// Page tests of one chase that's open in several tabs. It's 09:00 on March 1, 2027.
import random
import test_tabs { BrowserTab, css, open_tab, wait }
import ./helpers/lines { february_28_first, february_28_rest }
import ./helpers/referee { Referee, Stand }
import ./helpers/saves { kept_key }
import ./helpers/steps { choose, click_word, honors, position, send, text_of, three_stars, type_words }

with test_tabs

const caught_up = "This tab has caught up with your play in another."

test "a tab that was left open catches up with today's chase, and costs it no turn and no star" {
  set_time_limit(120s)

  (first, second) = (open_tab("/"), open_tab("/"))
  for tab in [first, second] { tab.click("Today's chase") }
  send(second, "Pike to PAT, Mace to BIN, Mace to PIN")
  first.click(each("Hint", "Pike to PAT"))
  expect position(first) == "PAT PIN MEN, 5 turns left"
  expect text_of(first, ".caption") == caught_up and first.count(css(".hint-ring")) == 0
  send(first, "Pike to MAT, Pike to MAN, Pike to MEN")
  expect honors(first) == three_stars
  expect first.stored_keys(:local).has("reluctant-speaker.result.2027-03-01.3.6.on-the-day")
}

test "Undo catches up before it takes back a turn, unless the other tab has caught him" {
  set_time_limit(120s)

  first = open_tab("/")
  choose(first, "Tea Room", "One More Cup")
  send(first, "Mace to HOT")
  second = open_tab("/")
  choose(second, "Tea Room", "One More Cup")
  send(second, "Pike to SIP")
  if each(false, true) {
    send(second, "Pike to HIP")
    send(first, "Pike to SIP")
    expect position(first) == "SIP HOT HIP, 3 turns left" and not first.is_visible(caught_up)
  } else {
    first.click("Undo")
    expect position(first) == "SIP HOT HIP, 3 turns left" and first.is_visible(caught_up)
    first.click("Undo")
    expect position(first) == "SAP HOT HIP, 4 turns left" and not first.is_visible(caught_up)
  }
}

test "a tab that catches up keeps its own title and day, and what a reload resumes stays as it was" {
  set_time_limit(120s)

  (first, second) = (open_tab("/?day=2027-02-28"), open_tab("/?day=2027-01-20"))
  send(second, february_28_first)
  choose(second, "Tea Room", "One More Cup")
  first.click("Hint")
  expect text_of(first, ".terms h2, .caption") == "{caught_up} | The Chase of Feb 28, 2027"
  second.reload()
  expect text_of(second, ".terms h2") == "One More Cup"
  send(first, february_28_rest)
  expect first.stored_keys(:local).filter(key => key.contains(".result."))
    == ["reluctant-speaker.result.2027-02-28.3.4.late"]
}

test "a tab whose turns couldn't be stored catches up with another's, and never with its own old ones" {
  set_time_limit(120s)

  (was_stored, is_chosen_again) = (each(true, false), each(false, true))
  first = open_tab("/")
  first.set_storage_full(not was_stored)
  send(first, "Pike to PEN")
  first.set_storage_full(true)
  send(first, "Mace to BEG, Mace to BIG")
  expect position(first) == "PEN BIG TAN, 1 turn left"
  first.set_storage_full(false)

  second = open_tab("/")
  if was_stored { second.click("Undo") }
  send(second, "Pike to PAN")
  if is_chosen_again { choose(first, "Cloakroom", "A Modest Refusal") } else { first.click("Undo") }
  expect position(first) == "PAN BIG BAN, 3 turns left"

  // The turns that it gave up don't come back once nothing is kept.
  second.click("Start over")
  send(first, "Pike to BAN")
  expect honors(first) == three_stars
}

// A plain model of A Modest Refusal in two tabs, written from the README. `stands` has the start,
// and then the end of each turn.
data Play { stands: List<Stand>, limit: Int, has_had_hint: Bool = false }
data Seat { tab: BrowserTab, play: Play, wiped: Play? = none }
data Desk { referee: Referee, seats: List<Seat>, kept: Play? = none }

type Press = good_move | bad_move | typed_move | hint | undo | go_back | start_over

// The second tab has a dare of `limit` turns, unless that's the usual 4.
fn Desk.new(limit: Int) -> Desk {
  referee = Referee(:cloakroom)
  start = referee.stand_of("PIN BIG BAN")
  seats: List<Seat> = [4, limit].map(turns => Seat {
    tab: open_tab("/?chase=cloakroom-pin-big-ban&turns={turns}"),
    play: Play { stands: [start], limit: turns },
  })

  Desk { referee, seats }
}

fn Play.played(self) -> Int { @stands.size - 1 }

fn Play.now(self) -> Stand { @stands[@played()] }

fn Play.is_over(self, referee: Referee) -> Bool { referee.par(@now()) == 0 or @played() == @limit }

fn Play.is_winnable(self, referee: Referee) -> Bool { @played() + referee.par(@now()) <= @limit }

// Makes the press in the tab, if the page offers it, and gives the play that it asks for.
fn Seat.press(self, press: Press, referee: Referee) -> Play? {
  var play = copy @play
  match press {
    :good_move | :bad_move | :typed_move => {
      if play.is_over(referee) { return none }
      moves = referee.moves(play.now()).sorted_by(moved => referee.lasts(moved))
      moved = moves[if press == :bad_move { moves.size - 1 } else { 0 }]
      (usher, word) = referee.order(play.now(), moved)
      if press != :good_move { @tab.click(usher) }
      match press {
        :good_move => @tab.click("{usher} to {word}")
        :bad_move => click_word(@tab, word)
        else => type_words(@tab, word)
      }

      play.stands.push(referee.reply(moved))
    }
    :hint => {
      if play.is_over(referee) { return none }
      @tab.click("Hint")
      if play.is_winnable(referee) { play.has_had_hint = true }
    }
    :undo => {
      if @wiped is none and play.played() == 0 { return none }
      @tab.click("Undo")
      if @wiped is some(wiped) { return wiped }
      _ = play.stands.pop()
    }
    :go_back => {
      button = css(".caption button, .verdict > button")
      if @tab.count(button) == 0 { return none }
      @tab.click(button)
      while not play.is_winnable(referee) { _ = play.stands.pop() }
    }
    :start_over => {
      if play.played() == 0 and not play.has_had_hint { return none }
      @tab.click("Start over")
      play = Play { stands: [play.stands[0]], limit: play.limit }
    }
  }

  play
}

// Returns whether the tab caught up.
fn Desk.press(edit self, at: Int, press: Press) -> Bool {
  seat = copy @seats[at]
  asked = seat.press(press, @referee) else return false
  is_behind = @kept is not none and @kept != seat.play
  if is_behind {
    @seats[at] = Seat { tab: seat.tab, play: @kept else panic("it's behind something") }
  } else if press != :hint or asked.is_winnable(@referee) {
    @seats[at] = Seat {
      tab: seat.tab,
      play: asked,
      wiped: if press == :start_over { seat.play } else { none },
    }

    is_under_way = @referee.par(asked.now()) > 0 and (asked.played() > 0 or asked.has_had_hint)
    @kept = if is_under_way { asked } else { none }
  }

  wait(3s)
  @check(at)
  expect seat.tab.is_visible(caught_up) == is_behind
  is_behind
}

fn Desk.check(self, at: Int) {
  (tab, play) = (@seats[at].tab, @seats[at].play)
  (words, left) = (@referee.words_of(play.now()), play.limit - play.played())
  expect position(tab) == "{words}, {left.with_noun("turn", "turns")} left"
  expect tab.is_enabled("Undo") == (play.played() > 0 or @seats[at].wiped is not none)

  // What's stored is read as plain text, so that the page's own reader has no say.
  stored = tab.stored(:local, kept_key("cloakroom-pin-big-ban"))
  expect (stored is none) == (@kept is none)
  if stored is some(text) and @kept is some(kept) {
    expect text.split_text(`"usher"`).list().size == kept.stands.size
    expect text.contains(`"has_had_hint":true`) == kept.has_had_hint
    expect text.contains(`"dare":` + "{kept.limit}") == (kept.limit != 4)
  }
}

test "each kind of press catches up first, whether the turns, the hint or the limit differ" {
  set_time_limit(120s)

  // The first tab makes the first presses, the second the next, and then the first makes the last.
  (limit, firsts, seconds, last): (Int, List<Press>, List<Press>, Press) = each(
    (4, [], [:hint], :good_move),
    (4, [:bad_move], [:hint, :undo, :good_move], :bad_move),
    (6, [], [:good_move], :typed_move),
    (4, [:bad_move, :bad_move], [:hint, :start_over, :good_move], :hint),
    (6, [:good_move, :start_over], [:good_move], :undo),
    (4, [:bad_move, :bad_move, :hint], [:hint, :undo], :go_back),
    (4, [:bad_move, :bad_move, :bad_move, :bad_move], [:hint, :undo], :go_back),
    (4, [:hint], [:hint, :bad_move, :bad_move, :bad_move, :bad_move], :start_over),
    (4, [:good_move, :good_move], [:hint], :start_over),
  )
  var desk = Desk(limit)
  for press in firsts { _ = desk.press(0, press) }
  for press in seconds { _ = desk.press(1, press) }
  expect desk.press(0, last)
  expect not desk.press(0, :undo)
}

test "after random presses in two tabs, neither has overwritten play that it hadn't caught up with" {
  set_time_limit(120s)

  var rng = random.stream(each(0..3), 0)
  var desk = Desk(each(4, 6)), at = 0, catch_ups = 0
  for _ in 0..40 {
    if rng.below(3) == 0 { at = 1 - at }
    if desk.press(at, Press.all[rng.below(Press.all.size)]) { catch_ups += 1 }
  }

  expect catch_ups > 0
}
