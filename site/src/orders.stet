// Turns a word that the player chose into a move, or says why it can't be one.
import ./rules/floor { Floor, Room }
import ./rules/position { Move, Position, Usher, is_legal, legal_moves }
import ./rules/word { has_no_repeats }

pub type Objection = not_three_letters | unlisted | taken(Usher) | out_of_reach

// The move that would send an usher to a room. If both can go, it's the one who is preferred.
pub fn move_to(floor: Floor, position: Position, preferred: Usher, to: Room) -> Move? {
  require position.is_on(floor.words)
  spec first_choice = Move { usher: preferred, to }
  spec second_choice = Move { usher: preferred.partner(), to }
  claim result
    == if is_legal(floor.words, position, first_choice) {
      some(first_choice)
    } else if is_legal(floor.words, position, second_choice) {
      some(second_choice)
    } else {
      none
    }

  moves = legal_moves(floor, position)
  if moves.has(Move { usher: preferred, to }) { return Move { usher: preferred, to } }
  other = Move { usher: preferred.partner(), to }
  if moves.has(other) { other } else { none }
}

pub fn read_order(floor: Floor, position: Position, preferred: Usher, word: Str) -> Move {
  require position.is_on(floor.words)
  claim if succeeds {
    is_legal(floor.words, position, result)
      and floor.words[result.to] == word
      and (result.usher == preferred
        or not is_legal(floor.words, position, Move { usher: preferred, to: result.to }))
  }

  // No word that an usher may go to is turned down.
  claim if has_no_repeats(floor.words) and word.char_count() == 3 {
    every move: Move {
      if is_legal(floor.words, position, move) and floor.words[move.to] == word { succeeds }
    }
  }

  if word.char_count() != 3 { fail Objection.not_three_letters }
  room = floor.room_of(word) else fail Objection.unlisted
  for usher in Usher.all {
    if position.room_of(usher) == room { fail Objection.taken(usher) }
  }

  move_to(floor, position, preferred, room) else fail Objection.out_of_reach
}

pub fn Objection.explain(self, floor: Floor, position: Position, word: Str) -> Text {
  match self {
    :not_three_letters => "That isn't a three-letter word."
    :unlisted => "{word} isn't on this map."
    :taken(usher) => "{usher.title} is already on {word}."
    :out_of_reach => {
      "{word} is more than one letter from {floor.words[position.pike]} and from {floor.words[position.mace]}."
    }
  }
}

test "a word goes to the usher who can reach it, or to the preferred one if both can" {
  floor = Floor(["CAT", "HOT", "COT", "CAP", "MOP"])
  position = Position { pike: 0, mace: 1, speaker: 4 }
  expect read_order(floor, position, :mace, "CAP") == Move { usher: :pike, to: 3 }
  expect read_order(floor, position, :mace, "COT") == Move { usher: :mace, to: 2 }
  expect read_order(floor, position, :pike, "COT") == Move { usher: :pike, to: 2 }
  expect read_order(floor, position, :pike, "CO") fails :not_three_letters
  expect read_order(floor, position, :pike, "CUT") fails :unlisted
  expect read_order(floor, position, :pike, "HOT") fails :taken(:mace)
  expect read_order(floor, position, :pike, "MOP") fails :out_of_reach
}
