import random

// Six words in a ring: each is one letter from the next, and from no other but the one before.
const ring: List<Word> = ["CAT", "COT", "COG", "BOG", "BAG", "BAT"]

test "on a ring, the ushers close in from both sides" {
  solution = solve(Floor(ring))
  expect solution.delay(Position { pike: 0, mace: 3, speaker: 1 }) == 1
  expect solution.delay(Position { pike: 0, mace: 4, speaker: 2 }) == 2
  expect solution.delay(Position { pike: 0, mace: 5, speaker: 2 }) == 3
}

test "a speaker whom nobody can reach is never caught" {
  solution = solve(Floor(["CAT", "COT", "HAT", "ELK"]))
  expect solution.delay(Position { pike: 0, mace: 1, speaker: 3 }) is none
}

fn is_one_apart(a: Str, b: Str) -> Bool { [0, 1, 2].count(at => a[at] != b[at]) == 1 }

// Tries every line of play on the words themselves, and shares no code with the solver.
fn search(words: [Word], one: Str, other: Str, speaker: Str, turns: Int) -> Bool {
  if speaker == one or speaker == other { return true }
  if turns == 0 { return false }
  replies = words.filter(word => word == speaker or is_one_apart(word, speaker))
  [(one, other), (other, one)].any(((mover, partner)) => {
    words.filter(to => is_one_apart(mover, to) and to != partner).any(to => {
      to == speaker or replies.all(reply => search(words, to, partner, reply, turns - 1))
    })
  })
}

test "the solver agrees with a search of every line of play" (seed: u16) {
  var rng = random.new(seed)
  pool: List<Word> =
    "BAT BAG BIT BIG BUT BUG HAT HAG HIT HUT HUG PAT PIT PIG".words().list().map(w => w)
  words = rng.sample(pool, 8)
  solution = solve(Floor(words))
  for position in rng.sample(all_positions(words), 6) {
    (pike, mace, speaker) = (words[position.pike], words[position.mace], words[position.speaker])
    for turns in 0..=3 {
      expect is_within(solution.delay(position), turns) == search(words, pike, mace, speaker, turns)
    }
  }
}
