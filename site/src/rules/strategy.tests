import ./floor { Floor }
import ./solver { solve }

// A path of six words, in which each is one letter from the next.
const path: List<Word> = ["CAT", "COT", "COG", "DOG", "DIG", "DIN"]

test "he runs as far as he can, and stays put at a dead end" {
  solution = solve(Floor(path))
  expect best_reply(solution, Position { pike: 0, mace: 2, speaker: 3 }) == 4
  expect best_reply(solution, Position { pike: 0, mace: 3, speaker: 5 }) == 5
}

test "when he's lost anyway, he doesn't walk into an usher" {
  expect best_reply(solve(Floor(path)), Position { pike: 1, mace: 3, speaker: 2 }) == 2
}

test "of two replies that last as long, he takes the one with more open exits" {
  expect best_reply(solve(Floor(path)), Position { pike: 0, mace: 1, speaker: 5 }) == 4
}

test "the best move brings up the nearer usher, and lands on him when it can" {
  solution = solve(Floor(path))
  expect best_move(solution, Position { pike: 0, mace: 2, speaker: 5 })
    == Move { usher: :mace, to: 3 }
  expect best_move(solution, Position { pike: 4, mace: 2, speaker: 5 })
    == Move { usher: :pike, to: 5 }
}

test "there's no best move if he can't be caught" {
  solution = solve(Floor(["CAT", "COT", "HAT", "ELK"]))
  expect best_move(solution, Position { pike: 0, mace: 1, speaker: 3 }) is none
}
