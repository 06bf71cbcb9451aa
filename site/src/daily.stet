// Each day's own chase.
import locale
import time { Date }
import ./ballot { draw_setup, place_of, seed_of }
import ./rules/solver { Solution }
import ./setup { Setup, solve_place }
import ./sitting { Sitting }

// `solution` is that of the day's place.
pub fn setup_of(day: Date, solution: Solution) -> Setup {
  draw_setup(place_of(day), solution, seed_of(day))
}

// The day's chase from its start. `solution` is that of the day's place.
pub fn open_day(day: Date, solution: Frozen<Solution>) -> Sitting {
  Sitting.open("The Chase of {locale.date(day)}", setup_of(day, solution), solution, day: day)
    else panic("only chases that can be won are drawn")
}

// Results and links go by the date alone, so a day's draw must never change.
test "each day draws the chase that it always has" {
  for (month, day_of_month, code) in [
    (1, 1, "library-bid-bed-pin"), (1, 20, "tearoom-hit-hip-pop"), (2, 25, "library-pet-bat-lad"),
    (2, 26, "terrace-buy-doe-bog"), (2, 27, "cellars-beg-run-hug"), (2, 28, "tearoom-hit-hip-pop"),
    (3, 1, "library-pan-bid-pit"),
  ] {
    day = Date { year: 2027, month, day: day_of_month }
    expect setup_of(day, solve_place(place_of(day))).code() == code
  }
}
