// A chase that's under way, in the form in which it's kept, and the limit on how many are.
import json { Json }
import ./bookmark { Bookmark, settles_the_chase }
import ./order_paper { is_named }
import ./palace { Place }
import ./rules/solver { Solution }
import ./setup { Setup, solution_for }
import ./sitting { Sitting }

// How many daily, surprise and linked chases are kept.
pub const most_others = 10

// `played` is higher for a chase that was played later. It's a count, since a clock can be set
// back.
pub data Kept { bookmark: Bookmark, played: Int }
Kept is Json { is_saved = true }

// `solution` is that of the place. The result is none unless this is a chase of that place, which
// plays back legally and is under way.
pub fn Kept.play_back(self, place: Place, solution: Frozen<Solution>) -> Sitting? {
  require solution.floor.words == place.plan().words
  claim if result is some(sitting) {
    @bookmark.records(sitting) and sitting.setup.place == place and sitting.is_under_way()
  }

  // A chase that was left under way always plays back, and exactly as it was.
  claim every left: Sitting {
    if @bookmark.records(left) and left.setup.place == place and left.is_under_way() {
      result is some(sitting)
        and sitting.setup == left.setup
        and sitting.title == left.title
        and sitting.day == left.day
        and sitting.dare == left.dare
        and sitting.chase.turns == left.chase.turns
        and sitting.chase.turns_left() == left.chase.turns_left()
        and sitting.has_had_hint == left.has_had_hint
    }
  }

  sitting = try @bookmark.resume_in(place, solution)
  prove every left: Sitting {
    if @bookmark.records(left) {
      sitting.chase.start == left.chase.start
        and sitting.chase.limit == left.chase.limit
        and sitting.chase.turns == left.chase.turns
    }
  } by {
    settles_the_chase(@bookmark, sitting, left)
  }

  if sitting.is_under_way() { sitting } else { none }
}

// Those that play back in `places`, place by place, and otherwise in the order given. A place is
// only solved if it has any.
pub fn play_back_all(shelved: [Kept], places: [Place], at_hand: Frozen<Solution>) -> List<Sitting> {
  places.flat_map(place => {
    own = shelved.filter(kept => Setup.from_code(kept.bookmark.code)?.place == place)
    if own.is_empty() {
      List<Sitting>()
    } else {
      solution = solution_for(place, at_hand)
      own.filter_map(kept => kept.play_back(place, solution))
    }
  })
}

pub proof fn reads_back_from_storage(kept: Kept) {
  claim json.try_decode<Kept>(json.encode(kept)) == kept
}

// Given the chases that are under way, with the latest played first, it gives those to drop.
pub fn pushed_out(under_way: [Setup]) -> List<Setup> {
  // The 10 is written out again, so that a slip in `most_others` doesn't change the rule too.
  spec others = under_way.filter(setup => not is_named(setup))
  claim result == others[min(10, others.size)..]

  // A named chase is never dropped, and no other is unless there are too many.
  claim every setup in result { not is_named(setup) and under_way.has(setup) }
  claim result.size == max(0, under_way.count(setup => not is_named(setup)) - 10)

  unnamed = under_way.filter(setup => not is_named(setup))
  unnamed[min(most_others, unnamed.size)..]
}

// The unnamed chases among `shelved`, apart from the sitting's own, in the order given. One that
// can't be played back takes up no room. Finding that out means solving its place, so it's only
// done if there might be too many.
pub fn rivals_of(sitting: Sitting, shelved: [Kept]) -> List<Setup> {
  rivals = shelved.filter(kept => {
    Setup.from_code(kept.bookmark.code) is some(setup)
      and setup != sitting.setup
      and not is_named(setup)
  })

  setups = rivals.filter_map(kept => Setup.from_code(kept.bookmark.code))
  if setups.size < most_others { return setups }
  playable = play_back_all(rivals, Place.all, sitting.chase.solution)
  setups.filter(setup => playable.any(it => it.setup == setup))
}
