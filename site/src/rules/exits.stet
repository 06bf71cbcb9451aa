// The speaker's ways out, which the map shows and counts.
import ./floor { Floor, Room, is_step, most_rooms, steps_from }
import ./position { Move, Position, can_catch, is_legal }
import ./word { Word }

// Whether an usher is in the room, or could land there with one move.
pub fn is_watched(floor: Floor, position: Position, room: Room) -> Bool {
  require position.is_on(floor.words)
  claim result == can_catch(floor.words, position.with_speaker(room), 1)

  // These two moves are the only ones that could catch him there.
  spec there = position.with_speaker(room)
  prove if is_legal(floor.words, there, Move { usher: :pike, to: room })
      or is_legal(floor.words, there, Move { usher: :mace, to: room }) {
    can_catch(floor.words, there, 1)
  }

  room == position.pike
    or room == position.mace
    or floor.neighbors(position.pike).has(room)
    or floor.neighbors(position.mace).has(room)
}

pub spec fn open_exit_count(words: [Word], position: Position) -> Int {
  opaque

  steps_from(words, position.speaker)
    .count(room => 0 <= room < most_rooms and not can_catch(words, position.with_speaker(room), 1))
}

// The words that he could change to without being caught on the very next turn.
pub fn open_exits(floor: Floor, position: Position) -> List<Room> {
  require position.is_on(floor.words)
  claim every room: Room {
    result.has(room)
      == (is_step(floor.words, position.speaker, room)
        and not can_catch(floor.words, position.with_speaker(room), 1))
  }

  claim result.size == open_exit_count(floor.words, position)

  floor.neighbors(position.speaker).filter(room => not is_watched(floor, position, room))
}

test "an exit is shut by an usher who stands on it, or one letter from it" {
  floor = Floor(["CAT", "COT", "CAP", "HAT", "HOT", "MAP", "MOP"])
  expect open_exits(floor, Position { pike: 5, mace: 6, speaker: 0 }) == [1, 3]
  expect open_exits(floor, Position { pike: 3, mace: 6, speaker: 0 }) == [1, 2]
  expect open_exits(floor, Position { pike: 4, mace: 5, speaker: 0 }).is_empty()
}
