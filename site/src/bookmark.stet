// A chase in progress, in the form in which it's saved.
import json { Json }
import time { Date }
import ./palace { Place }
import ./rules/position { Move, Usher, can_catch, is_legal }
import ./rules/solver { Solution }
import ./rules/strategy { only_one_reply_is_chosen }
import ./rules/word { has_no_repeats, is_listed_once }
import ./setup { Setup, code_reads_back, solution_for }
import ./sitting { Dare, Sitting, setup_settles_the_terms }

pub data Order { usher: Usher, word: Text }

pub data Bookmark {
  title: Text,
  code: Text,
  orders: List<Order> = [],
  has_had_hint: Bool = false,
  day: Date? = none,
  dare: Dare? = none,
}

Bookmark is Json

// Whether this has the sitting's title, day, start, dare and hint, and an order for each of its
// turns.
pub spec fn Bookmark.records(self, sitting: Sitting) -> Bool {
  @orders.size == sitting.chase.turns.size
    and @begins_with(sitting)
    and @has_had_hint == sitting.has_had_hint
}

// Whether this has the sitting's title, day, start and dare, and its first orders are the
// sitting's turns.
spec fn Bookmark.begins_with(self, sitting: Sitting) -> Bool {
  @title == sitting.title
    and @day == sitting.day
    and Setup.from_code(@code) == sitting.setup
    and @dare == sitting.dare
    and follows(sitting, @orders)
}

// Whether the first orders are the sitting's turns.
spec fn follows(sitting: Sitting, orders: [Order]) -> Bool {
  sitting.chase.turns.size <= orders.size and every at, turn in sitting.chase.turns {
    orders[at].usher == turn.move.usher and orders[at].word == sitting.plan.words[turn.move.to]
  }
}

pub fn Bookmark.of(sitting: Sitting) -> Bookmark {
  claim result.records(sitting)

  proof code_reads_back(sitting.setup)
  Bookmark {
    title: sitting.title,
    code: sitting.setup.code(),
    orders: sitting.chase.turns.map(turn => Order {
      usher: turn.move.usher,
      word: sitting.plan.words[turn.move.to],
    }),
    has_had_hint: sitting.has_had_hint,
    day: sitting.day,
    dare: sitting.dare,
  }
}

// Whether the two have the same start, limit, orders and record of a hint, whatever their titles
// and days. A dare of `usual_limit` turns is the same as none, but that limit is only known to a
// caller who has solved the chase's place.
pub fn Bookmark.has_same_play(self, other: Bookmark, usual_limit: Int? = none) -> Bool {
  @code == other.code
    and @dare_or(usual_limit) == other.dare_or(usual_limit)
    and @orders == other.orders
    and @has_had_hint == other.has_had_hint
}

fn Bookmark.dare_or(self, usual_limit: Int?) -> Int? {
  if @dare is some(turns) { turns } else { usual_limit }
}

// The chase is offered afresh and its orders are played again, so a bookmark that has been tampered
// with can't break a rule. It gives none instead.
pub fn Bookmark.resume(self, at_hand: Frozen<Solution>? = none) -> Sitting? {
  claim if result is some(sitting) { @records(sitting) }
  claim every saved: Sitting {
    if @records(saved) { result is not none }
  }

  place = (try Setup.from_code(@code)).place
  @resume_in(place, solution_for(place, at_hand))
}

// The same, for a place that has been solved already. It's none for a chase of another place.
pub fn Bookmark.resume_in(self, place: Place, solution: Frozen<Solution>) -> Sitting? {
  require solution.floor.words == place.plan().words
  claim if result is some(sitting) { @records(sitting) and sitting.setup.place == place }
  claim every saved: Sitting {
    if @records(saved) and saved.setup.place == place { result is not none }
  }

  setup = try Setup.from_code(@code)
  if setup.place != place { return none }
  var sitting = try Sitting.open(@title, setup, solution, day: @day)
  prove every saved: Sitting {
    if @records(saved) {
      can_catch(sitting.plan.words, sitting.chase.start, saved.chase.limit)
    }
  } by {
    setup_settles_the_terms(sitting, saved)
  }

  if @dare is some(turns) and not sitting.set_limit(turns) { return none }
  for at, order in @orders {
    invariant sitting.chase.turns.size == at and @begins_with(sitting) and not sitting.has_had_hint

    prove every saved: Sitting {
      if @records(saved) { can_follow(sitting, order) }
    } by {
      can_follow_next_order(self, sitting, saved)
    }

    to = try sitting.chase.floor().room_of(order.word)
    if not sitting.play(Move { usher: order.usher, to }) { return none }
  }

  if @has_had_hint { sitting.note_hint() }
  sitting
}

pub proof fn reads_back_from_storage(bookmark: Bookmark) {
  claim json.try_decode<Bookmark>(json.encode(bookmark)) == bookmark
}

// A chase that's saved always resumes, with the same turns: his replies as well as the orders.
pub proof fn resumes_as_it_was_saved(saved: Sitting, bookmark: Bookmark) {
  require bookmark == Bookmark.of(saved)
  claim if Setup.from_code(bookmark.code) returns _ and bookmark.resume() returns found {
    found is some(resumed)
      and resumed.title == saved.title
      and resumed.day == saved.day
      and resumed.setup == saved.setup
      and resumed.chase.start == saved.chase.start
      and resumed.chase.limit == saved.chase.limit
      and resumed.chase.turns == saved.chase.turns
      and resumed.has_had_hint == saved.has_had_hint
  }

  prove every resumed: Sitting {
    if bookmark.records(resumed) {
      resumed.chase.start == saved.chase.start
        and resumed.chase.limit == saved.chase.limit
        and resumed.chase.turns == saved.chase.turns
    }
  } by {
    settles_the_chase(bookmark, resumed, saved)
  }
}

// Two sittings with the same bookmark are the same chase, at the same point.
pub proof fn settles_the_chase(bookmark: Bookmark, one: Sitting, other: Sitting) {
  require bookmark.records(one) and bookmark.records(other)
  claim one.chase.start == other.chase.start and one.chase.limit == other.chase.limit
  claim one.chase.turns == other.chase.turns

  replays_alike(bookmark.orders, one, other, other.chase.turns.size)
}

// So comparing the orders of two sittings of one chase compares his replies too.
pub proof fn same_orders_are_same_turns(
  one: Sitting,
  orders: [Order],
  other: Sitting,
  others: [Order],
) {
  require one.setup == other.setup
  require follows(one, orders) and orders.size == one.chase.turns.size
  require follows(other, others) and others.size == other.chase.turns.size
  claim (orders == others) == (one.chase.turns == other.chase.turns)

  if orders == others { replays_alike(orders, one, other, orders.size) }
}

spec fn can_follow(sitting: Sitting, order: Order) -> Bool {
  sitting.chase.outcome() == :undecided
    and sitting.chase.floor().room_of(order.word) is some(to)
    and is_legal(sitting.plan.words, sitting.chase.position(), Move { usher: order.usher, to })
}

proof fn can_follow_next_order(bookmark: Bookmark, replayed: Sitting, saved: Sitting) {
  require bookmark.begins_with(replayed) and bookmark.records(saved)
  require replayed.chase.turns.size < bookmark.orders.size
  claim can_follow(replayed, bookmark.orders[replayed.chase.turns.size])

  spec at = replayed.chase.turns.size
  spec turn = saved.chase.turns[at]
  setup_settles_the_terms(replayed, saved)
  replays_alike(bookmark.orders, replayed, saved, at)
  prove replayed.chase.floor().words[turn.move.to] == bookmark.orders[at].word
  if replayed.chase.floor().room_of(bookmark.orders[at].word) is some(to) {
    is_listed_once(saved.plan.words, to, turn.move.to)
  }
}

// The speaker has only one reply to each move, so two sittings that follow the same orders go the
// same way.
proof fn replays_alike(orders: [Order], one: Sitting, other: Sitting, played: Size) {
  require one.setup == other.setup and follows(one, orders) and follows(other, orders)
  require played <= one.chase.turns.size and played <= other.chase.turns.size
  decreases played
  claim one.chase.start == other.chase.start
  claim if one.dare == other.dare { one.chase.limit == other.chase.limit }
  claim every at in 0..played { one.chase.turns[at] == other.chase.turns[at] }

  setup_settles_the_terms(one, other)
  if played > 0 {
    replays_alike(orders, one, other, played - 1)
    spec a = one.chase.turns[played - 1]
    spec b = other.chase.turns[played - 1]
    is_listed_once(one.plan.words, a.move.to, b.move.to)
    prove a.before == b.before and a.move == b.move
    if not a.halfway().is_caught() {
      only_one_reply_is_chosen(one.plan.words, a.halfway(), a.reply, b.reply)
    }
  }
}

test "a bookmark resumes only if all of its orders are legal" {
  bookmark = Bookmark {
    title: "A test",
    code: "cloakroom-pin-big-ban",
    orders: [Order { usher: :mace, word: "BIN" }],
    has_had_hint: true,
    day: Date.of(2027, 2, 28),
  }

  expect bookmark.resume() is some(sitting) and Bookmark.of(sitting) == bookmark
  for word in ["PAN", "PIN", "ZZZ"] {
    expect Bookmark { ..bookmark, orders: [Order { usher: :mace, word }] }.resume() is none
  }
}

test "a bookmark resumes with its dare's limit, if that's enough to win in and has room for its orders" {
  fresh = Bookmark { title: "A test", code: "cloakroom-pin-big-ban" }
  expect fresh.resume()?.chase.limit == 4 and Bookmark { ..fresh, dare: 1 }.resume() is none

  orders: List<Order> =
    ["BEG", "BIG", "BEG", "BIG", "BEG"].map(word => Order { usher: :mace, word })
  for (dare, turns_left) in [(5, 0), (30, 25)] {
    bookmark = Bookmark { ..fresh, orders: copy orders, dare }
    expect bookmark.resume() is some(sitting)
      and sitting.chase.turns_left() == turns_left
      and Bookmark.of(sitting) == bookmark
  }

  expect Bookmark { ..fresh, orders, dare: 4 }.resume() is none
  expect Bookmark { ..fresh, orders }.resume() is none
}
