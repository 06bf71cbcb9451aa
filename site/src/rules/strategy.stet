// The best play for each side: the speaker's replies, and the ushers' moves for a hint.
import ./exits { open_exit_count, open_exits }
import ./floor { Room }
import ./position { Move, Position, can_catch, is_legal, is_reply, legal_moves }
import ./solver { Delay, Solution, is_shorter, is_within }
import ./word { Word }

// No other reply would put off capture for longer. That is, if the ushers can catch him within
// some number of turns after this one, they could have after any.
pub spec fn is_best_reply(words: [Word], position: Position, reply: Room) -> Bool {
  is_reply(words, position, reply) and every other: Room {
    every turns: Int {
      if is_reply(words, position, other)
          and can_catch(words, position.with_speaker(reply), turns) {
        can_catch(words, position.with_speaker(other), turns)
      }
    }
  }
}

// The one reply that he makes. When he's cornered, he stands his ground. Otherwise it's a best
// reply, and wins the tie with every other.
pub spec fn is_chosen_reply(words: [Word], position: Position, reply: Room) -> Bool {
  is_best_reply(words, position, reply)
    and if can_catch(words, position.with_speaker(reply), 1) {
      reply == position.speaker
    } else {
      every other: Room {
        if other != reply and is_best_reply(words, position, other) {
          wins_tie(words, position, reply, other)
        }
      }
    }
}

// Of two replies that are equally good, he takes the one with more open exits. If that's a tie too,
// he stays put, or else takes the first on the list.
spec fn wins_tie(words: [Word], position: Position, reply: Room, other: Room) -> Bool {
  exits = open_exit_count(words, position.with_speaker(reply))
  other_exits = open_exit_count(words, position.with_speaker(other))
  if exits != other_exits { return exits > other_exits }
  reply == position.speaker or (other != position.speaker and reply < other)
}

pub proof fn only_one_reply_is_chosen(words: [Word], position: Position, one: Room, other: Room) {
  require is_chosen_reply(words, position, one) and is_chosen_reply(words, position, other)
  claim one == other
}

pub fn best_reply(solution: Solution, position: Position) -> Room {
  require position.is_on(solution.floor.words) and not position.is_caught()
  claim is_best_reply(solution.floor.words, position, result)
  claim is_chosen_reply(solution.floor.words, position, result)

  // He never gives himself up by walking into an usher.
  claim not position.with_speaker(result).is_caught()

  // He only ever leaves by an open exit.
  claim result == position.speaker
    or not can_catch(solution.floor.words, position.with_speaker(result), 1)

  exits = solution.floor.neighbors(position.speaker)
  var best = position.speaker
  for at, room in exits {
    invariant every turns: Int {
      if can_catch(solution.floor.words, position.with_speaker(best), turns) {
        can_catch(solution.floor.words, position, turns) and every tried in exits[..at] {
          can_catch(solution.floor.words, position.with_speaker(tried), turns)
        }
      }
    }

    invariant best == position.speaker
      or (exits[..at].has(best)
        and not can_catch(solution.floor.words, position.with_speaker(best), 1))
    invariant every other: Room {
      if other != best
          and (other == position.speaker or exits[..at].has(other))
          and not can_catch(solution.floor.words, position.with_speaker(best), 1)
          and solution.delay(position.with_speaker(other))
            == solution.delay(position.with_speaker(best)) {
        wins_tie(solution.floor.words, position, best, other)
      }
    }

    if is_safer(solution, position.with_speaker(room), position.with_speaker(best)) { best = room }
  }

  prove every other: Room {
    if is_best_reply(solution.floor.words, position, other) {
      solution.delay(position.with_speaker(other)) == solution.delay(position.with_speaker(best))
    }
  } by {
    best_replies_last_as_long(solution, position, other, best)
  }

  best
}

proof fn best_replies_last_as_long(solution: Solution, position: Position, one: Room, other: Room) {
  spec words = solution.floor.words

  require position.is_on(solution.floor.words)
  require is_best_reply(solution.floor.words, position, one)
    and is_best_reply(solution.floor.words, position, other)

  claim solution.delay(position.with_speaker(one)) == solution.delay(position.with_speaker(other))

  if solution.delay(position.with_speaker(one)) is some(turns) {
    prove can_catch(words, position.with_speaker(one), turns)
  }

  if solution.delay(position.with_speaker(other)) is some(turns) {
    prove can_catch(words, position.with_speaker(other), turns)
  }
}

fn is_safer(solution: Solution, there: Position, here: Position) -> Bool {
  require there.is_on(solution.floor.words) and here.is_on(solution.floor.words)

  (delay_there, delay_here) = (solution.delay(there), solution.delay(here))
  if delay_there != delay_here { return is_shorter(delay_here, delay_there) }

  // When he's cornered, he stands his ground.
  if is_within(delay_here, 1) { return false }
  open_exits(solution.floor, there).size > open_exits(solution.floor, here).size
}

// Whether the ushers can have him within `turns` turns, if they start with this move.
pub spec fn catches_by(words: [Word], position: Position, move: Move, turns: Int) -> Bool {
  turns > 0
    and (position.after(move).is_caught() or every to: Room {
      if is_reply(words, position, to) {
        can_catch(words, position.after(move).with_speaker(to), turns - 1)
      }
    })
}

pub proof fn is_as_good_as_its_best_move(words: [Word], position: Position) {
  require not position.is_caught()
  claim every turns: Size {
    can_catch(words, position, turns) == any move: Move {
      is_legal(words, position, move) and catches_by(words, position, move, turns)
    }
  }
}

// Whether some other move would be sure of him sooner than `move` is.
pub spec fn has_quicker_move(words: [Word], position: Position, move: Move) -> Bool {
  any turns: Size {
    not catches_by(words, position, move, turns) and any other: Move {
      is_legal(words, position, other) and catches_by(words, position, other, turns)
    }
  }
}

// A move that leads to the quickest capture. It's none if no capture can be forced.
pub fn best_move(solution: Solution, position: Position) -> Move? {
  require position.is_on(solution.floor.words) and not position.is_caught()
  claim if result is some(move) { is_legal(solution.floor.words, position, move) }
  claim every turns: Int {
    if can_catch(solution.floor.words, position, turns) {
      result is some(move) and catches_by(solution.floor.words, position, move, turns)
    }
  }

  needed = try solution.delay(position)
  proof is_as_good_as_its_best_move(solution.floor.words, position)
  prove can_catch(solution.floor.words, position, needed)
  for move in legal_moves(solution.floor, position) {
    if is_within(delay_after(solution, position, move), needed - 1) { return move }
  }

  none
}

// The turns that are still needed after a move and the speaker's best reply to it.
fn delay_after(solution: Solution, position: Position, move: Move) -> Delay {
  require position.is_on(solution.floor.words) and move.to < solution.floor.words.size
  claim every turns: Size {
    is_within(result, turns) == catches_by(solution.floor.words, position, move, turns + 1)
  }

  stepped = position.after(move)
  if stepped.is_caught() { return 0 }
  solution.delay(stepped.with_speaker(best_reply(solution, stepped)))
}
