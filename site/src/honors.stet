// The stars that a chase can earn.
import ./rules/chase { Chase }

pub table Honor | title: Str {
  in_time       | "Caught in time"
  fewest_turns  | "In the fewest turns"
  unaided       | "Without a hint"
}

pub fn is_earned(honor: Honor, chase: Chase, has_had_hint: Bool) -> Bool {
  chase.outcome() == :caught and match honor {
    :in_time => true
    :fewest_turns => chase.turns.size == chase.par()
    :unaided => not has_had_hint
  }
}

pub fn stars_for(chase: Chase, has_had_hint: Bool) -> Size {
  Honor.all.count(honor => is_earned(honor, chase, has_had_hint))
}
