// A floor's plan: where each word is drawn, and the corridors that join them.
//
// The words stand on a triangular grid, so there are three directions, one for each letter. Words
// that differ in just that letter lie along one straight corridor.
import ./rules/floor { Room }
import ./rules/word { Letter, Word, changed_letter, has_no_repeats, is_in_capitals }

// A column is half of the gap between two neighbors in a row.
pub data Spot { column: Int, row: Int }

// Its rooms are all one move from each other, and are listed from one end to the other.
pub data Corridor { letter: Letter, rooms: List<Room> }

// Links and bookmarks name a room by its word, so a word has to stand for just one, and be made of
// letters that a code can carry.
pub type WordList = List<Word>
  where has_no_repeats(it) and it.all(word => is_in_capitals(word)),
    "must be in capitals, with no word twice"

pub data Plan { words: WordList, spots: List<Spot>, corridors: List<Corridor> }

// Reads a drawing in which each word is written where it stands, with three characters to a column.
pub fn Plan.read(drawing: Str) -> Plan {
  var words = List<Word>(), spots = List<Spot>()
  for row, line in drawing.lines() {
    for column in 0..line.size / 3 {
      cell = line[column * 3..column * 3 + 3]
      if cell.is_blank() { continue }
      words.push(Word.of(cell) else panic("a column has three characters"))
      spots.push(Spot { column, row })
    }
  }

  Plan { corridors: find_corridors(words), words, spots }
}

fn find_corridors(words: [Word]) -> List<Corridor> {
  var corridors = List<Corridor>()
  for first, word in words {
    for letter in Letter.all {
      var rooms = List<Room>()
      for room, other in words {
        if room == first or changed_letter(word, other) == letter { rooms.push(room) }
      }

      // Each of a corridor's words finds it, so only the first one adds it.
      if rooms.size > 1 and rooms[0] == first { corridors.push(Corridor { letter, rooms }) }
    }
  }

  corridors
}

pub fn Plan.last_column(self) -> Int { @spots.map(spot => spot.column).max() else 0 }

pub fn Plan.last_row(self) -> Int { @spots.map(spot => spot.row).max() else 0 }

expect WordList.of(["CAT", "HAT"]) is not none
expect WordList.of(["CAT", "HAT", "CAT"]) is none
expect WordList.of(["CAT", "Hat"]) is none
expect WordList.of(["CAT", "H-T"]) is none

test "a drawing gives the words, their spots and their corridors" {
  plan = Plan.read("CAT   HAT   BAT\n   CAP")
  expect plan.words == ["CAT", "HAT", "BAT", "CAP"]
  expect plan.spots[2] == Spot { column: 4, row: 0 } and plan.spots[3] == Spot { column: 1, row: 1 }
  expect plan.corridors
    == [Corridor { letter: :first, rooms: [0, 1, 2] }, Corridor { letter: :last, rooms: [0, 3] }]
}
