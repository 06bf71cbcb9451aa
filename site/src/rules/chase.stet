// One chase, from its offer to its end. The brief's three rules are claims on this type, so no
// handler can break them.
import ./floor { Floor, Room }
import ./position { Move, Position, can_catch, is_legal, legal_moves }
import ./solver { Solution, is_within }
import ./strategy {
  best_move, best_reply, catches_by, has_quicker_move, is_as_good_as_its_best_move, is_best_reply,
  is_chosen_reply,
}
import ./word { Word, is_one_letter_apart }

// An usher's move and the speaker's reply. If the move caught him, the reply is where he stood.
pub data Turn { before: Position, move: Move, reply: Room }

pub fn Turn.halfway(self) -> Position { @before.after(@move) }

pub fn Turn.end(self) -> Position { @halfway().with_speaker(@reply) }

pub type Outcome = undecided | caught | escaped

pub type Chase {
  pub readonly solution: Frozen<Solution>,
  pub readonly start: Position,
  pub readonly limit: Size,
  pub readonly turns: List<Turn>,
}
  // The ushers can force a capture within the stated number of turns.
  claim is_apart(@solution.floor.words, @start) and can_catch(@solution.floor.words, @start, @limit)
  claim @turns.size <= @limit
  // Each turn starts where the last one ended, and keeps the rules.
  claim every at, turn in @turns {
    turn.before == if at == 0 { @start } else { @turns[at - 1].end() }
  }
  claim every turn in @turns { is_fair(@solution.floor.words, turn) }

// Whether the three of them are on three different words of the list.
pub fn is_apart(words: [Word], position: Position) -> Bool {
  position.is_on(words) and position.pike != position.mace and not position.is_caught()
}

// The usher changes one letter to a listed word. Then the speaker, unless he's been caught, makes
// the reply that delays capture longest, and breaks a tie by his rule.
pub spec fn is_fair(words: [Word], turn: Turn) -> Bool {
  is_apart(words, turn.before)
    and is_legal(words, turn.before, turn.move)
    and if turn.halfway().is_caught() {
      turn.reply == turn.before.speaker
    } else {
      is_best_reply(words, turn.halfway(), turn.reply)
        and is_chosen_reply(words, turn.halfway(), turn.reply)
        and not turn.end().is_caught()
    }
}

// The first rule again, said of the words themselves: on every turn, one usher changes exactly one
// letter while the other stands still, and the speaker changes one letter or none.
pub proof fn every_move_changes_one_letter(chase: Chase, at: Size) {
  require at < chase.turns.size

  spec words = chase.solution.floor.words
  spec from = chase.turns[at].before
  spec to = chase.turns[at].end()
  claim to.pike < words.size and to.mace < words.size and to.speaker < words.size
  claim (to.mace == from.mace and is_one_letter_apart(words[from.pike], words[to.pike]))
    or (to.pike == from.pike and is_one_letter_apart(words[from.mace], words[to.mace]))
  claim to.speaker == from.speaker or is_one_letter_apart(words[from.speaker], words[to.speaker])
}

// This is the only way to get a chase.
pub fn offer(solution: Frozen<Solution>, start: Position, limit: Size) -> Chase? {
  spec words = solution.floor.words
  claim (result is not none) == (is_apart(words, start) and can_catch(words, start, limit))
  claim if result is some(chase) {
    chase.solution.floor.words == words
      and chase.start == start
      and chase.limit == limit
      and chase.turns.is_empty()
  }

  if not is_apart(solution.floor.words, start) { return none }
  if not is_within(solution.delay(start), limit) { return none }
  Chase { solution, start, limit, turns: [] }
}

pub fn Chase.floor(self) -> read Floor { @solution.floor }

pub fn Chase.position(self) -> Position {
  claim result.is_on(@solution.floor.words) and result.pike != result.mace
  claim result == @position_after(@turns.size)

  if @turns.last() is some(turn) { turn.end() } else { @start }
}

pub fn Chase.turns_left(self) -> Size {
  claim result + @turns.size == @limit

  @limit - @turns.size
}

pub fn Chase.outcome(self) -> Outcome {
  // He only gets away when every turn has been used, and a capture on the last turn counts.
  claim (result == :caught) == @position().is_caught()
  claim (result == :escaped) == (@turns.size == @limit and not @position().is_caught())

  if @position().is_caught() { return :caught }
  if @turns_left() == 0 { :escaped } else { :undecided }
}

// Plays a whole turn. It returns false, and changes nothing, if the move isn't allowed.
pub fn Chase.play(edit self, move: Move) -> Bool {
  claim result
    == ((old self).outcome() == :undecided
      and is_legal(@solution.floor.words, (old self).position(), move))
  claim identical(self, Chase { ..old self, turns: @turns })
  claim if result {
    any reply: Room {
      @turns == old @turns + [Turn { before: (old self).position(), move, reply }]
    }
  } else {
    @turns == old @turns
  }

  before = @position()
  if @outcome() != :undecided or not legal_moves(@solution.floor, before).has(move) { return false }
  halfway = before.after(move)
  reply = if halfway.is_caught() { before.speaker } else { best_reply(@solution, halfway) }
  @turns.push(Turn { before, move, reply })
  true
}

// Takes back every turn but the first `kept`.
pub fn Chase.rewind(edit self, kept: Size) {
  claim identical(self, Chase { ..old self, turns: @turns })
  claim @turns == (old @turns)[..min(kept, old @turns.size)]

  @turns.truncate(kept)
}

// The fewest turns that this chase can take.
pub fn Chase.par(self) -> Size {
  claim can_catch(@solution.floor.words, @start, result)
  claim not can_catch(@solution.floor.words, @start, result - 1)
  claim result <= @limit
  claim never panics

  @solution.delay(@start) else panic("a chase is only offered if it can be won")
}

// Whether the ushers can still be sure of him in the turns that are left.
pub fn Chase.is_winnable(self) -> Bool {
  claim result == can_catch(@solution.floor.words, @position(), @turns_left())

  is_within(@solution.delay(@position()), @turns_left())
}

// The move to make next. It's none if the chase is over, or can no longer be won in time.
pub fn Chase.hint(self) -> Move? {
  claim (result is not none) == (@outcome() == :undecided and @is_winnable())
  claim if result is some(move) {
    is_legal(@solution.floor.words, @position(), move)
      and catches_by(@solution.floor.words, @position(), move, @turns_left())
      and not has_quicker_move(@solution.floor.words, @position(), move)
  }

  if @outcome() != :undecided or not @is_winnable() { return none }
  best_move(@solution, @position())
}

// Whether a turn brought the capture no nearer, as the best move would have.
pub fn Chase.is_slip(self, at: Size) -> Bool {
  require at < @turns.size
  claim result == has_quicker_move(@solution.floor.words, @turns[at].before, @turns[at].move)

  turn = @turns[at]
  spec words = @solution.floor.words

  // A position is as good as its best move.
  proof is_as_good_as_its_best_move(words, turn.before)

  // A move is as good as the position that it leads to.
  proof reply_settles_the_move(words, turn)
  needed = @solution.delay(turn.before) else return false
  not is_within(@solution.delay(turn.end()), needed - 1)
}

// Whoever catches him is told of a slip just when they took more than the fewest turns.
pub proof fn only_a_slip_loses_time(chase: Chase) {
  require chase.outcome() == :caught
  claim (chase.turns.size == chase.par())
    == every at in 0..chase.turns.size { not chase.is_slip(at) }

  keeps_pace_until_a_slip(chase, chase.turns.size)
}

// The second rule again, from the speaker's side: whatever the ushers do, he's never caught sooner
// than he has to be.
pub proof fn no_capture_beats_par(chase: Chase) {
  claim if chase.outcome() == :caught { chase.turns.size >= chase.par() }

  keeps_pace_until_a_slip(chase, chase.turns.size)
}

// How many turns to keep, to go back to the last moment when the chase could still be won.
pub fn Chase.last_chance(self) -> Size {
  claim result <= @turns.size and @was_winnable_after(result)
  claim every later in result + 1..=@turns.size { not @was_winnable_after(later) }

  var kept = @turns.size
  while kept > 0 and not is_within(@solution.delay(@turns[kept - 1].end()), @limit - kept) {
    kept -= 1
  }

  kept
}

spec fn Chase.position_after(self, played: Int) -> Position {
  require 0 <= played <= @turns.size

  if played == 0 { @start } else { @turns[played - 1].end() }
}

spec fn Chase.was_winnable_after(self, played: Int) -> Bool {
  require 0 <= played <= @turns.size

  can_catch(@solution.floor.words, @position_after(played), @limit - played)
}

// The speaker's reply is his best, so a move is just as good as the position that its turn ends in.
proof fn reply_settles_the_move(words: [Word], turn: Turn) {
  require is_fair(words, turn)
  claim every turns: Size {
    catches_by(words, turn.before, turn.move, turns) == can_catch(words, turn.end(), turns - 1)
  }
}

// No turn gains more than one on a perfect chase, and only a slip falls behind it.
proof fn keeps_pace_until_a_slip(chase: Chase, played: Size) {
  require played <= chase.turns.size
  decreases played

  spec words = chase.solution.floor.words
  claim not can_catch(words, chase.position_after(played), chase.par() - played - 1)
  claim can_catch(words, chase.position_after(played), chase.par() - played)
    == every at in 0..played { not chase.is_slip(at) }

  if played > 0 {
    keeps_pace_until_a_slip(chase, played - 1)
    reply_settles_the_move(words, chase.turns[played - 1])
  }
}
