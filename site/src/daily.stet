// Each day's own chase, and which day a capture counts for.
import locale
import time { Date }
import ./ballot { draw_setup, place_of, seed_of }
import ./honors { stars_for }
import ./journal { Capture, Result, first_day }
import ./rules/solver { Solution }
import ./setup { Setup, solve_place }
import ./sitting { Sitting }

pub table BadDay | problem: Str {
  not_a_date     | "isn't a date"
  too_early      | "is before 2027, when the Journal begins"
  too_late       | "is after today"
}

// Reads the day in a link.
pub fn read_day(text: Str, today: Date) -> Date fails BadDay {
  claim succeeds == (Date.parse(text) is some(day) and day.year >= 2027 and day <= today)
  claim if succeeds { Date.parse(text) == result }

  day = Date.parse(text) else fail BadDay.not_a_date
  if day < first_day { fail BadDay.too_early }
  if day > today { fail BadDay.too_late }
  day
}

// `solution` is that of the day's place.
pub fn setup_of(day: Date, solution: Solution) -> Setup {
  draw_setup(place_of(day), solution, seed_of(day))
}

// The day's chase from its start. `solution` is that of the day's place.
pub fn open_day(day: Date, solution: Frozen<Solution>) -> Sitting {
  Sitting.open("The Chase of {locale.date(day)}", setup_of(day, solution), solution, day: day)
    else panic("only chases that can be won are drawn")
}

// Those of the days whose chases are among `sittings`, whichever day those were last chosen by.
pub fn days_among(days: [Date], sittings: [Sitting]) -> List<Date> {
  days.filter(day => {
    sittings.first_where(it => it.setup.place == place_of(day)) is some(first) and {
      setup = setup_of(day, first.chase.solution)
      sittings.any(it => it.setup == setup)
    }
  })
}

// The day that he has been caught for, if any. A day that was saved may have been tampered with, so
// its chase is drawn again.
pub fn day_caught(sitting: Sitting) -> Date? {
  claim every day: Date {
    (result == day)
      == (sitting.day == day
        and day.year >= 2027
        and sitting.chase.position().is_caught()
        and sitting.setup.place == place_of(day)
        and sitting.setup == setup_of(day, sitting.chase.solution))
  }

  day = try sitting.day
  if day < first_day or sitting.chase.outcome() != :caught or sitting.setup.place != place_of(day) {
    return none
  }

  if sitting.setup == setup_of(day, sitting.chase.solution) { day } else { none }
}

// What the sitting earns for its day, if its capturing move was made on `today`.
pub fn capture_in(sitting: Sitting, today: Date) -> Capture? {
  claim result?.day == day_caught(sitting)
  claim if result is some(capture) {
    capture.earned.stars == stars_for(sitting.chase, sitting.has_had_hint)
      and capture.earned.turns == sitting.chase.turns.size
      and capture.earned.is_on_the_day == (capture.day == today)
  }

  day = try day_caught(sitting)
  stars = stars_for(sitting.chase, sitting.has_had_hint)
  Capture {
    day,
    earned: Result { stars, turns: sitting.chase.turns.size, is_on_the_day: day == today },
  }
}

// Results and links go by the date alone, so a day's draw must never change.
test "each day draws the chase that it always has" {
  for (month, day_of_month, code) in [
    (1, 1, "library-bid-bed-pin"), (1, 20, "tearoom-hit-hip-pop"), (2, 25, "library-pet-bat-lad"),
    (2, 26, "terrace-buy-doe-bog"), (2, 27, "cellars-beg-run-hug"), (2, 28, "tearoom-hit-hip-pop"),
    (3, 1, "library-pan-bid-pit"),
  ] {
    day = Date { year: 2027, month, day: day_of_month }
    expect setup_of(day, solve_place(place_of(day))).code() == code
  }
}
