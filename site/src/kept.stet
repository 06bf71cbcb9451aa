// A chase that's under way, in the form in which it's kept.
import json { Json }
import ./bookmark { Bookmark }
import ./palace { Place }
import ./rules/solver { Solution }
import ./setup { Setup }
import ./sitting { Sitting }

// `played` is higher for a chase that was played later. It's a count, since a clock can be set back.
pub data Kept { bookmark: Bookmark, played: Int }
Kept is Json { is_saved = true }

// `solution` is that of the place. The result is none unless this is a chase of that place, which
// plays back legally and is under way.
pub fn Kept.pick_up(self, place: Place, solution: Frozen<Solution>) -> Sitting? {
  require solution.floor.words == place.plan().words

  sitting = try @bookmark.resume_in(place, solution)
  if sitting.is_under_way() { sitting } else { none }
}
