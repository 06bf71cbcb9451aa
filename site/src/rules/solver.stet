// Solves a floor: for every way to place the three of them, how long the speaker can hold out.
import ./floor { Floor, Room, most_rooms }
import ./position { Move, Position, can_catch, is_legal, is_reply, legal_moves }
import ./word { Word }

// How many turns a capture takes if both sides play their best. It's none if he can run forever.
pub type Delay = Size?

pub fn is_within(delay: Delay, turns: Int) -> Bool { delay is some(needed) and needed <= turns }

pub fn is_shorter(a: Delay, b: Delay) -> Bool { a is some(turns) and not is_within(b, turns) }

const slot_count = most_rooms * most_rooms * most_rooms

fn slot(position: Position) -> Size {
  (position.pike * most_rooms + position.mace) * most_rooms + position.speaker
}

pub type Solution { pub readonly floor: Floor, delays: List<Delay> }
  claim @delays.size == slot_count
  claim every position: Position {
    if position.is_on(@floor.words) { is_settled(@floor.words, @delays, position) }
  }

// The fewest turns in which the ushers, who are to move, can be sure of a capture.
pub fn Solution.delay(self, position: Position) -> Delay {
  require position.is_on(@floor.words)
  claim every turns: Int {
    is_within(result, turns) == can_catch(@floor.words, position, turns)
  }

  prove every turns: Int {
    is_within(@delays[slot(position)], turns) == can_catch(@floor.words, position, turns)
  } by {
    settled_is_exact(self, position, turns)
  }

  @delays[slot(position)]
}

// It starts by supposing that he's never caught, and corrects each position from the ones that
// follow it, until a whole pass finds nothing to correct.
pub fn solve(take floor: Floor) -> Solution {
  claim result.floor.words == floor.words

  positions = all_positions(floor.words)
  var delays: List<Delay> = List.filled(slot_count, none)
  while correct(floor, positions, edit delays) {}
  Solution { floor, delays }
}

// Makes one pass, and returns whether it changed anything.
fn correct(floor: Floor, positions: [Position], edit delays: List<Delay>) -> Bool {
  require delays.size == slot_count
  proved require every position in positions { position.is_on(floor.words) }
  claim delays.size == slot_count
  claim result or every position in positions { is_settled(floor.words, delays, position) }

  var has_changed = false
  for position in positions {
    delay = look_ahead(floor, delays, position)
    if delay != delays[slot(position)] {
      delays[slot(position)] = delay
      has_changed = true
    }
  }

  has_changed
}

// A position's delay, going by the table's delays for one turn later.
fn look_ahead(floor: Floor, delays: [Delay], position: Position) -> Delay {
  require delays.size == slot_count and position.is_on(floor.words)
  claim every turns: Int {
    is_within(result, turns) == table_catches(floor.words, delays, position, turns)
  }

  if position.is_caught() { return 0 }
  moves = legal_moves(floor, position)
  var shortest: Delay = none
  for at, move in moves {
    invariant every turns: Int {
      is_within(shortest, turns) == any tried in moves[..at] {
        table_corners(floor.words, delays, position.after(tried), turns)
      }
    }

    delay = longest_flight(floor, delays, position.after(move))
    if is_shorter(delay, shortest) { shortest = delay }
  }

  (try shortest) + 1
}

// With the speaker to move, the longest delay that he can get.
fn longest_flight(floor: Floor, delays: [Delay], position: Position) -> Delay {
  require delays.size == slot_count and position.is_on(floor.words)
  claim every turns: Int {
    is_within(result, turns) == table_corners(floor.words, delays, position, turns)
  }

  if position.is_caught() { return 0 }
  exits = floor.neighbors(position.speaker)
  var longest = try delays[slot(position)]
  for at, to in exits {
    invariant is_within(delays[slot(position)], longest)
    invariant every tried in exits[..at] {
      is_within(delays[slot(position.with_speaker(tried))], longest)
    }

    invariant any best: Room {
      is_reply(floor.words, position, best) and delays[slot(position.with_speaker(best))] == longest
    }

    longest = max(longest, try delays[slot(position.with_speaker(to))])
  }

  longest
}

pub fn all_positions(words: [Word]) -> List<Position> {
  require words.size <= most_rooms
  claim every position: Position { result.has(position) == position.is_on(words) }

  var positions = List<Position>()
  for pike in 0..words.size {
    for mace in 0..words.size {
      for speaker in 0..words.size {
        invariant lists_all_before(words, positions, pike, mace, speaker)

        positions.push(Position { pike, mace, speaker })
      }
    }
  }

  positions
}

// The rest is the proof. These two are one turn of `can_catch`, with the table standing in for all
// the later turns.
spec fn table_catches(words: [Word], delays: [Delay], position: Position, turns: Int) -> Bool {
  require delays.size == slot_count

  if position.is_caught() { return turns >= 0 }
  any move: Move {
    is_legal(words, position, move)
      and table_corners(words, delays, position.after(move), turns - 1)
  }
}

spec fn table_corners(words: [Word], delays: [Delay], position: Position, turns: Int) -> Bool {
  require delays.size == slot_count

  turns >= 0
    and (position.is_caught() or every to: Room {
      if is_reply(words, position, to) {
        delays[slot(position.with_speaker(to))] is some(needed) and needed <= turns
      }
    })
}

spec fn lists_all_before(
  words: [Word],
  positions: [Position],
  pike: Int,
  mace: Int,
  speaker: Int,
) -> Bool {
  every it: Position {
    positions.has(it)
      == (it.is_on(words) and (it.pike, it.mace, it.speaker) < (pike, mace, speaker))
  }
}

// Whether looking a turn ahead would leave this position's delay as it is.
spec fn is_settled(words: [Word], delays: [Delay], position: Position) -> Bool {
  require delays.size == slot_count

  every turns: Int {
    is_within(delays[slot(position)], turns) == table_catches(words, delays, position, turns)
  }
}

// A table that's settled everywhere is right everywhere, by induction on the number of turns.
proof fn settled_is_exact(solution: Solution, position: Position, turns: Int) {
  require position.is_on(solution.floor.words) and Int.min_value() <= turns <= Int.max_value()
  decreases max(turns, 0)
  claim is_within(solution.delays[slot(position)], turns)
    == can_catch(solution.floor.words, position, turns)

  if turns > 0 {
    prove every next: Position {
      if next.is_on(solution.floor.words) {
        is_within(solution.delays[slot(next)], turns - 1)
          == can_catch(solution.floor.words, next, turns - 1)
      }
    } by {
      settled_is_exact(solution, next, turns - 1)
    }
  }
}
