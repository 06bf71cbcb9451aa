// A floor of the palace is a list of words. Each word is a room, and a door joins every two rooms
// whose words are one letter apart.
import ./word { Word, changed_letter, has_no_repeats, is_one_letter_apart }

// The solver keeps a number for every way to place three people, so a floor has to be small.
pub const most_rooms = 36

// A word's place in its floor's list.
pub type Room = Int where 0 <= it < most_rooms

pub type Floor { pub readonly words: List<Word>, doors: List<List<Room>> }
  claim @doors.size == @words.size <= most_rooms
  claim every from in 0..@words.size {
    every to: Room { @doors[from].has(to) == is_step(@words, from, to) }
  }
  claim every from in 0..@words.size { @doors[from] == steps_from(@words, from) }

// Whether both rooms are on the list, and their words are exactly one letter apart.
pub spec fn is_step(words: [Word], from: Int, to: Int) -> Bool {
  0 <= from < words.size and 0 <= to < words.size and is_one_letter_apart(words[from], words[to])
}

// The rooms that are one letter from `from`, each once and in the list's order.
pub spec fn steps_from(words: [Word], from: Int) -> [Int] {
  range_list(0, words.size).filter(to => is_step(words, from, to))
}

pub fn Floor.new(take words: List<Word>) -> Floor {
  require words.size <= most_rooms
  claim result.words == words

  var doors = List<List<Room>>()
  for from in 0..words.size { doors.push(find_doors(words, from)) }
  Floor { words, doors }
}

fn find_doors(words: [Word], from: Room) -> List<Room> {
  require from < words.size <= most_rooms
  claim every to: Room { result.has(to) == is_step(words, from, to) }
  claim result == steps_from(words, from)

  var doors = List<Room>()
  for to in 0..words.size {
    if changed_letter(words[from], words[to]) is not none { doors.push(to) }
  }

  doors
}

// The rooms that are one move from `from`.
pub fn Floor.neighbors(self, from: Room) -> [Room] {
  require from < @words.size
  claim every to: Room { result.has(to) == is_step(@words, from, to) }
  claim result == steps_from(@words, from)
  claim every later in 0..result.size {
    every earlier in 0..later { result[earlier] < result[later] }
  }

  @doors[from]
}

pub fn Floor.room_of(self, word: Str) -> Room? {
  claim if result is some(room) { room < @words.size and @words[room] == word }
  claim if result is none {
    every listed in @words { listed != word }
  }

  claim if has_no_repeats(@words) {
    every room in 0..@words.size {
      if @words[room] == word { result == room }
    }
  }

  try @words.find_where(listed => listed == word)
}

test "doors join just the words that are one letter apart" {
  floor = Floor(["CAT", "COT", "HAT", "HOT", "ACT", "BAT"])
  expect floor.neighbors(0) == [1, 2, 5]
  expect floor.neighbors(3) == [1, 2]
  expect floor.neighbors(4).is_empty()
}

test "only a listed word has a room" {
  floor = Floor(["CAT", "COT"])
  expect floor.room_of("COT") == 1
  expect floor.room_of("CUT") is none
}
