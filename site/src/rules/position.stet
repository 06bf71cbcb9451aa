// Where everyone stands, and the game's rules written out as definitions. The solver and the chase
// are proved against these, which never run.
import ./floor { Floor, Room, is_step }
import ./word { Word }

pub table Usher | title: Str {
  pike          | "Pike"
  mace          | "Mace"
}

pub data Move { usher: Usher, to: Room }
pub data Position { pike: Room, mace: Room, speaker: Room }

pub fn Usher.partner(self) -> Usher {
  if self == :pike { :mace } else { :pike }
}

pub fn Position.room_of(self, usher: Usher) -> Room {
  if usher == :pike { @pike } else { @mace }
}

// Whether everyone is on a word of the list.
pub fn Position.is_on(self, words: [Word]) -> Bool {
  @pike < words.size and @mace < words.size and @speaker < words.size
}

pub fn Position.is_caught(self) -> Bool { @speaker == @pike or @speaker == @mace }

pub fn Position.after(self, move: Move) -> Position {
  match move.usher {
    :pike => Position { ..self, pike: move.to }
    :mace => Position { ..self, mace: move.to }
  }
}

pub fn Position.with_speaker(self, room: Room) -> Position { Position { ..self, speaker: room } }

// An usher changes exactly one letter, to a listed word where his partner isn't standing.
pub spec fn is_legal(words: [Word], position: Position, move: Move) -> Bool {
  is_step(words, position.room_of(move.usher), move.to)
    and move.to != position.room_of(move.usher.partner())
}

// The speaker stays put, or changes exactly one letter to a listed word.
pub spec fn is_reply(words: [Word], position: Position, to: Room) -> Bool {
  to == position.speaker or is_step(words, position.speaker, to)
}

// With the ushers to move, whether they can have the speaker within `turns` turns, whatever he
// does.
pub spec fn can_catch(words: [Word], position: Position, turns: Int) -> Bool {
  decreases max(turns, 0)

  if position.is_caught() { return turns >= 0 }
  turns > 0 and any move: Move {
    is_legal(words, position, move)
      and (position.after(move).is_caught() or every to: Room {
        if is_reply(words, position, to) {
          can_catch(words, position.after(move).with_speaker(to), turns - 1)
        }
      })
  }
}

pub fn legal_moves(floor: Floor, position: Position) -> List<Move> {
  require position.is_on(floor.words)
  claim every move: Move { result.has(move) == is_legal(floor.words, position, move) }

  moves_of(floor, position, :pike) + moves_of(floor, position, :mace)
}

fn moves_of(floor: Floor, position: Position, usher: Usher) -> List<Move> {
  require position.is_on(floor.words)
  claim every move: Move {
    result.has(move) == (move.usher == usher and is_legal(floor.words, position, move))
  }

  rooms = floor.neighbors(position.room_of(usher))
  taken = position.room_of(usher.partner())
  var moves = List<Move>()
  for at, to in rooms {
    invariant every move: Move {
      moves.has(move) == (move.usher == usher and move.to != taken and rooms[..at].has(move.to))
    }

    if to != taken { moves.push(Move { usher, to }) }
  }

  moves
}

test "an usher may land on the speaker, but not on his partner" {
  floor = Floor(["CAT", "HAT", "COT", "HOT"])
  expect legal_moves(floor, Position { pike: 0, mace: 1, speaker: 3 })
    == [Move { usher: :pike, to: 2 }, Move { usher: :mace, to: 3 }]
}
