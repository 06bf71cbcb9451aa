import ./solver { solve }

// Six words in a ring. From `start`, the ushers need three turns.
const ring: List<Word> = ["CAT", "COT", "COG", "BOG", "BAG", "BAT"]
const start = Position { pike: 0, mace: 5, speaker: 2 }

fn on_the_ring(limit: Size) -> Chase {
  offer(Frozen.of(solve(Floor(ring))), start, limit) else panic("this chase can be won")
}

test "a chase is offered only with enough turns, and with everyone apart" {
  solution = Frozen.of(solve(Floor(ring)))
  expect offer(solution, start, 3) is not none
  expect offer(solution, start, 2) is none
  expect offer(solution, Position { ..start, mace: 0 }, 9) is none
  expect offer(solution, Position { ..start, speaker: 0 }, 9) is none
  expect offer(solution, Position { ..start, speaker: 6 }, 9) is none
}

test "the hints catch him on the very last turn, and then nobody can move" {
  var chase = on_the_ring(3)
  while chase.hint() is some(move) { expect chase.play(move) }
  expect chase.outcome() == :caught and chase.turns.size == 3 and chase.par() == 3
  expect not chase.is_slip(0) and not chase.is_slip(1) and not chase.is_slip(2)
  for move in legal_moves(chase.floor(), chase.position()) { expect not chase.play(move) }
}

test "a move that changes two letters, or none, or lands on the partner, is refused" {
  var chase = on_the_ring(3)
  for to in [2, 0, 5, 6] { expect not chase.play(Move { usher: :pike, to }) }
  expect chase.turns.is_empty()
}

test "ushers who pace about run out of turns, and can go back to their last chance" {
  var chase = on_the_ring(4)
  for to in [4, 5, 4, 5] { expect chase.play(Move { usher: :mace, to }) }
  expect chase.outcome() == :escaped and chase.hint() is none
  expect not chase.play(Move { usher: :mace, to: 4 })
  expect not chase.is_slip(0) and chase.is_slip(1)

  // Going out and back cost two turns, and only one was spare.
  expect chase.last_chance() == 1
  chase.rewind(1)
  expect chase.is_winnable() and chase.turns_left() == 3
}
