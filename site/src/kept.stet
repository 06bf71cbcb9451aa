// A chase that's under way, in the form in which it's kept, and the limit on how many are.
import json { Json }
import ./bookmark { Bookmark }
import ./order_paper { is_named }
import ./palace { Place }
import ./rules/solver { Solution }
import ./setup { Setup }
import ./sitting { Sitting }

// How many daily, surprise and linked chases are kept.
pub const most_others = 10

// `played` is higher for a chase that was played later. It's a count, since a clock can be set back.
pub data Kept { bookmark: Bookmark, played: Int }
Kept is Json { is_saved = true }

// `solution` is that of the place. The result is none unless this is a chase of that place, which
// plays back legally and is under way.
pub fn Kept.pick_up(self, place: Place, solution: Frozen<Solution>) -> Sitting? {
  require solution.floor.words == place.plan().words

  sitting = try @bookmark.resume_in(place, solution)
  if sitting.is_under_way() { sitting } else { none }
}

// Given the chases that are under way, with the latest played first, it gives those to drop.
pub fn pushed_out(under_way: [Setup]) -> List<Setup> {
  var dropped = List<Setup>(), others = 0
  for setup in under_way {
    if is_named(setup) { continue }
    if others >= most_others { dropped.push(setup) }
    others += 1
  }

  dropped
}
