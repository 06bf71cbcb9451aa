// The number of turns in a link, and when a chase can be played within it.
import ./palace { Place }
import ./rules/chase { is_apart, no_capture_beats_par }
import ./rules/position { can_catch }
import ./rules/solver { all_positions }
import ./setup { solve_place, spare_turns }
import ./sitting { Dare, Sitting, longest_dare, setup_settles_the_terms }

pub type BadDare = not_a_number | too_few(needed: Size) | under_way(limit: Size)

pub fn BadDare.explain(self) -> Text {
  match self {
    :not_a_number =>
      "The number of turns in that link isn't a whole number from 1 to {longest_dare}."
    :too_few(needed) => "That link allows too few turns: this chase takes at least {needed}."
    :under_way(limit) => "This chase is already under way, and keeps its limit of {limit.with_noun("turn", "turns")}. To take the dare, press Start over and open the link again."
  }
}

// Gives the chase that a link has led to the limit that's written in the link.
pub fn take_dare(edit sitting: Sitting, written: Str) fails BadDare {
  spec before = old sitting

  // The 30 is written out again, so that a slip in `longest_dare` doesn't change the rule too.
  claim succeeds
    == (written.parse_digits(10) is some(turns)
      and 1 <= turns <= 30
      and can_catch(before.plan.words, before.chase.start, turns)
      and (turns == before.chase.limit
        or (before.chase.turns.is_empty() and not before.has_had_hint)))
  claim if succeeds { written.parse_digits(10) == sitting.chase.limit }
  claim sitting.setup == before.setup
    and sitting.title == before.title
    and sitting.day == before.day

  // No link costs a chase that's under way anything, or gives it more turns.
  claim if fails or before.is_under_way() { identical(sitting, before) }

  number = written.parse_digits(10) else fail BadDare.not_a_number
  turns = Dare.of(number) else fail BadDare.not_a_number
  if turns < sitting.chase.par() { fail BadDare.too_few(sitting.chase.par()) }
  if turns != sitting.chase.limit and not sitting.set_limit(turns) {
    fail BadDare.under_way(sitting.chase.limit)
  }
}

// Nobody is sent a dare that they can't take, whatever limit the capture was made with.
pub proof fn a_capture_can_be_matched(won: Sitting, friends: Sitting) {
  require won.chase.outcome() == :caught and won.setup == friends.setup
  claim "{won.chase.turns.size}".parse_digits(10) == won.chase.turns.size
  claim won.chase.turns.size >= 1
  claim can_catch(friends.plan.words, friends.chase.start, won.chase.turns.size)

  no_capture_beats_par(won.chase)
  setup_settles_the_terms(won, friends)
}

test "a capture on the last turn of any usual limit fits in a dare" {
  solution = solve_place(each(Place.all))
  for start in all_positions(solution.floor.words) {
    if is_apart(solution.floor.words, start) {
      expect solution.delay(start) is some(par) and par + spare_turns <= longest_dare
    }
  }
}
