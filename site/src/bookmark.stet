// A chase in progress, in the form in which it's saved.
import json { Json }
import ./rules/position { Move, Usher }
import ./setup { Setup, solve_place }
import ./sitting { Sitting }

pub data Order { usher: Usher, word: Text }

pub data Bookmark { title: Text, code: Text, orders: List<Order> = [], has_had_hint: Bool = false }
Bookmark is Json

pub fn Bookmark.of(sitting: Sitting) -> Bookmark {
  Bookmark {
    title: sitting.title,
    code: sitting.setup.code(),
    orders: sitting.chase.turns.map(turn => Order {
      usher: turn.move.usher,
      word: sitting.plan.words[turn.move.to],
    }),
    has_had_hint: sitting.has_had_hint,
  }
}

// The chase is offered afresh and its orders are played again, so a bookmark that has been tampered
// with can't break a rule. It gives none instead.
pub fn Bookmark.resume(self) -> Sitting? {
  setup = try Setup.from_code(@code)
  var sitting = try Sitting.open(@title, setup, solve_place(setup.place))
  for order in @orders {
    to = try sitting.chase.floor().room_of(order.word)
    if not sitting.play(Move { usher: order.usher, to }) { return none }
  }

  if @has_had_hint { sitting.note_hint() }
  sitting
}

test "a bookmark resumes only if all of its orders are legal" {
  bookmark = Bookmark {
    title: "A test",
    code: "cloakroom-pin-big-ban",
    orders: [Order { usher: :mace, word: "BIN" }],
    has_had_hint: true,
  }

  expect bookmark.resume() is some(sitting) and Bookmark.of(sitting) == bookmark
  for word in ["PAN", "PIN", "ZZZ"] {
    expect Bookmark { ..bookmark, orders: [Order { usher: :mace, word }] }.resume() is none
  }
}
