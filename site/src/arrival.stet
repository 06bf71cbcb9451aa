// Which chase the page opens with: a day link's, or else a chase link's, or else the one that was
// being played, or else the very first.
import widgets/toasts
import ./almanac
import ./ballot { place_of }
import ./daily { open_day, read_day }
import ./dare { take_dare }
import ./links { forget_link, linked_code, linked_day, linked_turns }
import ./order_paper { listings, open_chase }
import ./saving
import ./setup { Setup, solve_place }
import ./shelf
import ./sitting { Sitting }

type Way = day_link | chase_link | no_link

// `warnings` says what was wrong with each part of the link that couldn't be used.
data Arrival { sitting: Sitting, way: Way, warnings: List<Text> }

var arrival = arrive()
pub live first_sitting = @arrival.sitting

fn arrive() -> Arrival {
  var warnings = List<Text>()
  if follow_day_link(edit warnings) is some(sitting) {
    Arrival { sitting, way: :day_link, warnings }
  } else if follow_chase_link(edit warnings) is some(sitting) {
    Arrival { sitting, way: :chase_link, warnings }
  } else {
    Arrival { sitting: saving.last_chase() else very_first_chase(), way: :no_link, warnings }
  }
}

// A var's first value can't change the page's state, so the rest waits until the page has opened.
task finish_arriving {
  saving.shelve_bookmark(@arrival.sitting)
  match @arrival.way {
    :day_link => saving.note_chosen(@arrival.sitting)
    :chase_link => saving.note_opened(@arrival.sitting)
    :no_link => {}
  }

  for warning in @arrival.warnings { toasts.show(warning, kind: :warning, duration: 10s) }
  if @arrival.way != :no_link or not @arrival.warnings.is_empty() { forget_link() }
}

// A day link chooses its day, so the chase takes that day and its title.
fn follow_day_link(edit warnings: List<Text>) -> Sitting? {
  day = read_day(try linked_day(), almanac.today) catch bad {
    warnings.push("The day in that link {bad.problem}.")
    return none
  }

  chosen = open_day(day, solve_place(place_of(day)))
  var sitting = as_it_was_left(chosen)
  sitting.take_title_of(chosen)
  sitting
}

fn follow_chase_link(edit warnings: List<Text>) -> Sitting? {
  // A link to the chase that a reload would resume costs it neither its title nor its day, unless
  // he has been caught in it.
  claim every saving.last_chase(_) returned resumed {
    if resumed is some(last)
        and result is some(linked)
        and linked.setup == last.setup
        and not last.chase.position().is_caught() {
      linked.title == last.title and linked.day == last.day
    }
  }

  fresh = open_code(try linked_code()) else {
    warnings.push("That link isn't to a chase that can be won, so here's another.")
    return none
  }

  var sitting = as_it_was_left(fresh)
  if linked_turns() is some(turns) {
    take_dare(edit sitting, turns) catch bad { warnings.push(bad.explain()) }
  }

  sitting
}

fn open_code(code: Str) -> Sitting? {
  setup = try Setup.from_code(code)
  open_chase(setup, solve_place(setup.place))
}

fn very_first_chase() -> Sitting {
  setup = listings[0].setup
  as_it_was_left(
    open_chase(setup, solve_place(setup.place)) else panic("every listed chase can be won")
  )
}

// Given a chase from its start, it gives what the player has made of it so far, with the title and
// the day that it had.
fn as_it_was_left(take fresh: Sitting) -> Sitting {
  require fresh.dare is none and not fresh.is_under_way()

  // The chase that a reload would resume is left alone if it's under way. If it hasn't begun, it
  // only loses its dare, and one that was won begins afresh, unless the shelf has other play of it.
  claim every saving.last_chase(_) returned resumed {
    if resumed is some(last) and last.setup == fresh.setup {
      if last.chase.position().is_caught() {
        identical(result, fresh) or result.is_under_way()
      } else if last.is_under_way() {
        identical(result, last)
      } else {
        result.setup == last.setup
          and result.title == last.title
          and result.day == last.day
          and result.dare is none
          and not result.is_under_way()
      }
    }
  }

  if saving.last_code == fresh.setup.code()
      and saving.last_chase(at_hand: fresh.chase.solution) is some(last)
      and last.chase.outcome() != :caught {
    if last.is_under_way() { return last }
    fresh.take_title_of(last)
    return fresh
  }

  shelf.find(fresh) else fresh
}
