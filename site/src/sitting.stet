// A chase together with what the page needs to show it.
import time { Date }
import ./plan { Plan }
import ./rules/chase { Chase, offer }
import ./rules/position { Move, can_catch, is_legal }
import ./rules/solver { Solution }
import ./rules/word { is_listed_once }
import ./setup { Setup, allows_two_spare_turns }

pub const longest_dare = 30

// The turns that a dare allows.
pub type Dare = Int where 1 <= it <= longest_dare

pub type Sitting {
  pub readonly title: Text,
  // The day that it was chosen by, if any. It goes wherever the title does.
  pub readonly day: Date?,
  pub readonly setup: Setup,
  // It's none for a chase that has the usual limit.
  pub readonly dare: Dare?,
  pub readonly plan: Plan,
  pub readonly chase: Chase,
  pub readonly has_had_hint: Bool,
}
  // The map is that of the setup's place, and shows the very list that the chase is played on.
  claim @plan == @setup.place.plan() and @plan.words == @chase.solution.floor.words
  // Links, bookmarks and stars go by the setup, so it has to be where this chase started.
  claim @setup.describes(@plan.words, @chase.start)
  claim if @dare is some(turns) { @chase.limit == turns } else { allows_two_spare_turns(@chase) }

// `solution` is that of the setup's place. The result is none if the chase can't be offered.
pub fn Sitting.open(
  title: Str,
  setup: Setup,
  solution: Frozen<Solution>,
  day: Date? = none,
) -> Sitting? {
  require solution.floor.words == setup.place.plan().words
  claim if result is some(sitting) {
    sitting.title == title
      and sitting.day == day
      and sitting.setup == setup
      and sitting.dare is none
      and sitting.chase.turns.is_empty()
      and not sitting.has_had_hint
  }

  claim (result is not none) == setup.can_be_won(setup.place.plan().words)

  chase = try setup.chase(solution)
  Sitting { title, day, setup, dare: none, plan: setup.place.plan(), chase, has_had_hint: false }
}

// A chase that was lost is still under way, since the player can go back.
pub fn Sitting.is_under_way(self) -> Bool {
  claim result == (not @chase.position().is_caught() and (@chase.turns.size > 0 or @has_had_hint))

  @chase.outcome() != :caught and (not @chase.turns.is_empty() or @has_had_hint)
}

// Gives a chase that hasn't begun a dare's limit. It returns false, and changes nothing, if the
// chase has a turn or a hint, or can't be won in so few turns.
pub fn Sitting.set_limit(edit self, turns: Dare) -> Bool {
  spec before = old self
  claim result
    == (before.chase.turns.is_empty()
      and not before.has_had_hint
      and can_catch(@plan.words, before.chase.start, turns))
  claim if result {
    identical(self, Sitting { ..before, dare: turns, chase: @chase })
      and @chase.start == before.chase.start
      and @chase.turns.is_empty()
  } else {
    identical(self, before)
  }

  if not @chase.turns.is_empty() or @has_had_hint { return false }
  @chase = offer(@chase.solution, @chase.start, turns) else return false
  @dare = turns
  true
}

// Plays a whole turn. It returns false, and changes nothing, if the move isn't allowed.
pub fn Sitting.play(edit self, move: Move) -> Bool {
  spec before = old @chase
  claim result
    == (before.outcome() == :undecided and is_legal(@plan.words, before.position(), move))
  claim identical(self, Sitting { ..old self, chase: @chase })
  claim if result {
    before.turns.is_prefix_of(@chase.turns)
      and @chase.turns.size == before.turns.size + 1
      and @chase.turns[before.turns.size].move == move
  } else {
    identical(self, old self)
  }

  @chase.play(move)
}

// Takes back every turn but the first `kept`. A hint that was had still counts.
pub fn Sitting.rewind(edit self, kept: Size) {
  claim identical(self, Sitting { ..old self, chase: @chase })
  claim @chase.turns == (old @chase.turns)[..min(kept, old @chase.turns.size)]

  @chase.rewind(kept)
}

pub fn Sitting.note_hint(edit self) {
  claim identical(self, Sitting { ..old self, has_had_hint: true })

  @has_had_hint = true
}

// Gives the move to make next, if there's one that can still win. Only then is a hint recorded.
pub fn Sitting.ask_for_hint(edit self) -> Move? {
  claim result == (old @chase).hint()
  claim identical(self, Sitting { ..old self, has_had_hint: @has_had_hint })
  claim @has_had_hint == (old @has_had_hint or result is not none)

  move = try @chase.hint()
  @note_hint()
  move
}

// Forgets the hint, and every turn with it.
pub fn Sitting.start_over(edit self) {
  claim identical(self, Sitting { ..old self, chase: @chase, has_had_hint: false })
  claim @chase.turns.is_empty()

  @chase.rewind(0)
  @has_had_hint = false
}

// Takes the other's title and its day, which goes wherever the title does. No turn is lost, and a
// hint still counts.
pub fn Sitting.take_title_of(edit self, other: Sitting) {
  claim identical(self, Sitting { ..old self, title: other.title, day: other.day })

  @title = other.title
  @day = other.day
}

// A setup leaves nothing open but a dare, so two sittings that share one have the same start.
pub proof fn setup_settles_the_terms(one: Sitting, other: Sitting) {
  require one.setup == other.setup
  claim one.chase.solution.floor.words == other.chase.solution.floor.words
  claim one.chase.start == other.chase.start
  claim if one.dare == other.dare { one.chase.limit == other.chase.limit }

  spec words = one.plan.words
  prove other.plan.words == words
  is_listed_once(words, one.chase.start.pike, other.chase.start.pike)
  is_listed_once(words, one.chase.start.mace, other.chase.start.mace)
  is_listed_once(words, one.chase.start.speaker, other.chase.start.speaker)
  if one.dare is none and other.dare is none {
    prove one.chase.limit == one.chase.par() + 2 and other.chase.limit == other.chase.par() + 2
  }
}
