// The stars that a chase can earn.
import ./rules/chase { Chase, no_capture_beats_par }
import ./rules/position { can_catch }

pub table Honor | title: Str {
  in_time       | "Caught in time"
  fewest_turns  | "In the fewest turns"
  unaided       | "Without a hint"
}

// Whether a capture could have been forced in fewer turns than were played.
spec fn could_be_quicker(chase: Chase) -> Bool {
  can_catch(chase.solution.floor.words, chase.start, chase.turns.size - 1)
}

pub fn is_earned(honor: Honor, chase: Chase, has_had_hint: Bool) -> Bool {
  spec is_caught = chase.position().is_caught()
  claim if honor == :in_time { result == is_caught }
  claim if honor == :fewest_turns { result == (is_caught and not could_be_quicker(chase)) }
  claim if honor == :unaided { result == (is_caught and not has_had_hint) }

  proof no_capture_beats_par(chase)
  chase.outcome() == :caught and match honor {
    :in_time => true
    :fewest_turns => chase.turns.size == chase.par()
    :unaided => not has_had_hint
  }
}

pub fn stars_for(chase: Chase, has_had_hint: Bool) -> Size {
  claim result
    == if chase.position().is_caught() {
      1 + (if could_be_quicker(chase) { 0 } else { 1 }) + (if has_had_hint { 0 } else { 1 })
    } else {
      0
    }

  Honor.all.count(honor => is_earned(honor, chase, has_had_hint))
}
