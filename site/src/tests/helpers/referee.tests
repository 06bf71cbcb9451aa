// A plain model of the game, written from the README. It takes a place's list of words, and shares
// nothing else with the code that it checks.
import /site/src/palace { Place }
import /site/src/rules/position { Position }
import /site/src/rules/strategy { best_reply }
import /site/src/setup { solve_place }

// Each of them is on the word that has this index.
pub data Stand { pike: Int, mace: Int, speaker: Int }

// `needed` has the fewest turns that a capture takes, by Pike's word, Mace's and the speaker's.
pub data Referee { words: List<Text>, near: List<List<Int>>, needed: List<List<List<Int>>> }

const forever = 999

// Finds the stands that are won in one turn, then those that are won in two, and so on.
pub fn Referee.new(place: Place) -> Referee {
  words: List<Text> = place.plan().words.map(word => word)
  size = words.size
  near = words.map(from => List
    .filled_by(size, to => Int(to))
    .filter(to => { [0, 1, 2].count(at => from[at] != words[to][at]) == 1 }))

  needed = List.filled_by(size, pike => List.filled_by(size, mace => {
    List.filled_by(size, speaker => if speaker == pike or speaker == mace { 0 } else { forever })
  }))

  var referee = Referee { words, near, needed }
  var unsolved = referee.starts()
  for turns in 1..forever {
    won = unsolved.filter(stand => referee.moves(stand).any(moved => referee.lasts(moved) < turns))
    if won.is_empty() { break }
    for stand in won {
      referee.needed[stand.pike][stand.mace][stand.speaker] = turns
    }

    unsolved.retain(stand => referee.par(stand) == forever)
  }

  referee
}

// Every way to put them on three different words.
pub fn Referee.starts(self) -> List<Stand> {
  var stands = List<Stand>()
  for pike in 0..@words.size {
    for mace in 0..@words.size {
      for speaker in 0..@words.size {
        if pike != mace and speaker != pike and speaker != mace {
          stands.push(Stand { pike, mace, speaker })
        }
      }
    }
  }

  stands
}

// Where they stand, given Pike's word, Mace's and the speaker's, such as "PIN BIG BAN".
pub fn Referee.stand_of(self, words: Str) -> Stand {
  [pike, mace, speaker] = words.words().list().filter_map(word => @words.find(word))
    else panic("{words} aren't three words of the list")
  Stand { pike, mace, speaker }
}

pub fn Referee.words_at(self, rooms: [Int]) -> Text { rooms.map(room => @words[room]).join(" ") }

pub fn Referee.words_of(self, stand: Stand) -> Text {
  @words_at([stand.pike, stand.mace, stand.speaker])
}

// The usher who has moved between two stands, and the word that he went to.
pub fn Referee.order(self, from: Stand, to: Stand) -> (Text, Text) {
  if from.pike != to.pike { ("Pike", @words[to.pike]) } else { ("Mace", @words[to.mace]) }
}

pub fn Referee.par(self, stand: Stand) -> Int { @needed[stand.pike][stand.mace][stand.speaker] }

// Where everyone stands after each move that's allowed, with Pike's first.
pub fn Referee.moves(self, stand: Stand) -> List<Stand> {
  @near[stand.pike].filter(to => to != stand.mace).map(pike => Stand { ..stand, pike })
    + @near[stand.mace].filter(to => to != stand.pike).map(mace => Stand { ..stand, mace })
}

// With the speaker to move, the most turns that he can hold out for.
pub fn Referee.lasts(self, stand: Stand) -> Int {
  var longest = @par(stand)
  if longest == 0 { return 0 }
  for speaker in @near[stand.speaker] { longest = max(longest, @par(Stand { ..stand, speaker })) }
  longest
}

pub fn Referee.open_exits(self, stand: Stand) -> List<Int> {
  if @par(stand) == 0 { return [] }
  @near[stand.speaker].filter(exit => {
    [stand.pike, stand.mace].all(usher => usher != exit and not @near[usher].has(exit))
  })
}

// Where everyone stands once the speaker has replied.
pub fn Referee.reply(self, stand: Stand) -> Stand {
  longest = @lasts(stand)
  if longest <= 1 { return stand }
  ([stand] + @near[stand.speaker].map(speaker => Stand { ..stand, speaker }))
    .filter(it => @par(it) == longest)
    .sorted_by(it => (-@open_exits(it).size, it != stand, it.speaker))[0]
}

test "in every position of every place, the solver and the speaker agree with the referee" {
  set_time_limit(120s)

  place = each(Place.all)
  (referee, solution) = (Referee(place), solve_place(place))
  for stand in referee.starts() {
    position = Position { pike: stand.pike, mace: stand.mace, speaker: stand.speaker }
    expect solution.delay(position) == referee.par(stand)
    expect best_reply(solution, position) == referee.reply(stand).speaker
  }
}
