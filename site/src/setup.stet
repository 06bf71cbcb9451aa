// The start of a chase in words, as it's written in a link or a saved game.
import ./palace { Place }
import ./rules/chase { Chase, is_apart, offer }
import ./rules/floor { Floor }
import ./rules/position { Position, can_catch }
import ./rules/solver { Solution, solve }
import ./rules/word { Word, has_no_repeats, is_in_capitals }

// Unless it's a dare, a chase allows this many turns more than a perfect one takes.
pub const spare_turns = 2

// The 2 is written out again, so that a slip in `spare_turns` doesn't change the rule too.
pub spec fn allows_two_spare_turns(chase: Chase) -> Bool {
  can_catch(chase.solution.floor.words, chase.start, chase.limit - 2)
    and not can_catch(chase.solution.floor.words, chase.start, chase.limit - 3)
}

pub data Setup { place: Place, pike: Text, mace: Text, speaker: Text }

pub fn solve_place(place: Place) -> Frozen<Solution> {
  claim result.floor.words == place.plan().words

  Frozen.of(solve(Floor(place.plan().words)))
}

// The largest place takes a moment to solve, so a solution that's at hand is used if it's this
// place's.
pub fn solution_for(place: Place, at_hand: Frozen<Solution>?) -> Frozen<Solution> {
  claim result.floor.words == place.plan().words

  if at_hand is some(solution) and solution.floor.words == place.plan().words {
    solution
  } else {
    solve_place(place)
  }
}

pub fn Setup.code(self) -> Text { "{@place.name}-{@pike}-{@mace}-{@speaker}".lower_ascii() }

pub fn Setup.from_code(code: Str) -> Setup? {
  capitals = code.upper_ascii()
  [place, pike, mace, speaker] = capitals.split('-').list() else return none
  Setup { place: try Place.from_name(place.lower_ascii()), pike, mace, speaker }
}

pub proof fn code_reads_back(setup: Setup) {
  require is_in_capitals(setup.pike)
    and is_in_capitals(setup.mace)
    and is_in_capitals(setup.speaker)
  claim Setup.from_code(setup.code()) == setup

  // In capitals, the code is four parts joined by dashes, and no part has a dash of its own.
  spec name = setup.place.name.upper_ascii()
  spec capitals = setup.code().upper_ascii()
  name_reads_back(setup.place)
  spec written = "{setup.place.name}-{setup.pike}-{setup.mace}-{setup.speaker}"
  prove every at in 0..capitals.size { capitals[at] == written[at].upper_ascii() }
  parts_join(name, '-', setup.pike)
  parts_join(name + "-" + setup.pike, '-', setup.mace)
  parts_join(name + "-" + setup.pike + "-" + setup.mace, '-', setup.speaker)
}

proof fn name_reads_back(place: Place) {
  claim not place.name.upper_ascii().has('-')
  claim Place.from_name(place.name.upper_ascii().lower_ascii()) == place
}

// Whether each of the three stands on the word that this gives him.
pub spec fn Setup.describes(self, words: [Word], start: Position) -> Bool {
  start.is_on(words)
    and words[start.pike] == @pike
    and words[start.mace] == @mace
    and words[start.speaker] == @speaker
}

// Whether these are three different words of the list, from which a capture can be forced.
pub spec fn Setup.can_be_won(self, words: [Word]) -> Bool {
  any start: Position {
    @describes(words, start)
      and is_apart(words, start)
      and any turns: Size { can_catch(words, start, turns) }
  }
}

// It's none unless the words are on the place's list, and a capture can be forced from them.
pub fn Setup.chase(self, solution: Frozen<Solution>) -> Chase? {
  spec words = solution.floor.words
  claim if result is some(chase) {
    chase.solution.floor.words == words
      and @describes(words, chase.start)
      and allows_two_spare_turns(chase)
      and chase.turns.is_empty()
  }

  claim if has_no_repeats(words) { (result is not none) == @can_be_won(words) }

  start = Position {
    pike: try solution.floor.room_of(@pike),
    mace: try solution.floor.room_of(@mace),
    speaker: try solution.floor.room_of(@speaker),
  }

  offer(solution, start, (try solution.delay(start)) + spare_turns)
}

test "a setup reads back from its code, in either case" {
  setup = Setup { place: :tearoom, pike: "SAP", mace: "POT", speaker: "HIT" }
  expect setup.code() == "tearoom-sap-pot-hit"
  expect Setup.from_code("tearoom-sap-pot-hit") == setup
  expect Setup.from_code("TeaRoom-SAP-pot-hit") == setup
}

test "a code that isn't a fair start gives no chase" {
  solution = solve_place(:cloakroom)
  for code in ["", "cloakroom", "attic-pin-big-ban", "cloakroom-pin-big-ban-tan"] {
    expect Setup.from_code(code) is none
  }

  for code in [
    "cloakroom-pin-pin-ban", "cloakroom-pin-big-big", "cloakroom-pin-big-cat", "cloakroom---",
  ] {
    expect Setup.from_code(code) is some(setup) and setup.chase(solution) is none
  }
}
