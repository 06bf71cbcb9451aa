// Which chase the page opens with.
import widgets/toasts
import ./almanac
import ./ballot { place_of }
import ./bookmark { Bookmark }
import ./daily { open_day, read_day }
import ./dare { take_dare }
import ./links { forget_link, linked_code, linked_day, linked_turns }
import ./order_paper { listings, title_of }
import ./saving
import ./setup { Setup, solve_place }
import ./shelf
import ./sitting { Sitting }

fn start_of(setup: Setup) -> Bookmark { Bookmark { title: title_of(setup), code: setup.code() } }

// The chase in the link, or else the one that was being played, or else the very first.
pub fn first_sitting() -> Sitting {
  days_sitting()
    else linked_sitting()
    else saving.last_chase()
    else kept_or_new(listings[0].setup)
    else panic("every listed chase can be won")
}

fn kept_or_new(setup: Setup) -> Sitting? {
  sitting = try start_of(setup).resume()
  shelf.find(sitting) else sitting
}

// What a link makes of the chase that a reload would resume, if it's this one and it wasn't won.
fn reopen_last(setup: Setup) -> Sitting? {
  if saving.last_code != setup.code() { return none }
  (try saving.last_chase()).reopened()
}

fn linked_sitting() -> Sitting? {
  // A link to the chase that a reload would resume costs it neither its title nor its day, unless
  // he has been caught in it.
  claim every saving.last_chase() returned resumed {
    if resumed is some(last)
        and result is some(linked)
        and linked.setup == last.setup
        and not last.chase.position().is_caught() {
      linked.title == last.title and linked.day == last.day
    }
  }

  setup = try Setup.from_code(try linked_code())
  var sitting = try (reopen_last(setup) else kept_or_new(setup))
  _ = follow_dare(edit sitting)
  sitting
}

// Takes the dare in the link, if there is one. It returns the reason if that can't be done.
fn follow_dare(edit sitting: Sitting) -> Text? {
  take_dare(edit sitting, try linked_turns()) catch bad { return bad.explain() }
  none
}

fn days_sitting() -> Sitting? {
  day = read_day(try linked_day(), almanac.today) catch _ { return none }
  chosen = open_day(day, solve_place(place_of(day)))
  var sitting = reopen_last(chosen.setup) else return shelf.pick_up(chosen)
  sitting.switch_to(chosen)
  sitting
}

// Finishes with the link, once the page has opened with `sitting`.
pub fn acknowledge_link(sitting: Sitting) {
  if linked_day() is none and linked_code() is none { return }
  if not acknowledge_day(sitting) { acknowledge_code(sitting) }
  forget_link()
}

// Returns whether the page opened with a day's link.
fn acknowledge_day(sitting: Sitting) -> Bool {
  _ = read_day(linked_day() else return false, almanac.today) catch bad {
    toasts.show("The day in that link {bad.problem}.", kind: :warning, duration: 10s)
    return false
  }

  saving.note_chosen(sitting)
  true
}

fn acknowledge_code(sitting: Sitting) {
  code = linked_code() else return
  if Setup.from_code(code) == sitting.setup {
    saving.note_opened(sitting)

    // A dare that was taken can be taken again, and one that wasn't fails for the same reason.
    var again = copy sitting
    if follow_dare(edit again) is some(reason) {
      toasts.show(reason, kind: :warning, duration: 10s)
    }
  } else {
    toasts.show(
      "That link isn't to a chase that can be won, so here's another.",
      kind: :warning,
      duration: 10s,
    )
  }
}
