// The ways to start another chase.
import time
import ./almanac
import ./ballot { draw_setup, place_of }
import ./daily { open_day }
import ./game
import ./order_paper { Listing }
import ./palace { Place }
import ./rules/solver { Solution }
import ./setup { solve_place }
import ./sitting { Sitting }

// The largest place takes a moment to solve, so the present one's solution is used again.
pub fn solution_for(place: Place) -> Frozen<Solution> {
  if place == game.sitting.setup.place { game.chase.solution } else { solve_place(place) }
}

pub fn begin_listing(listing: Listing) {
  solution = solution_for(listing.setup.place)
  game.begin(
    Sitting.open(listing.title, listing.setup, solution) else panic("every listed chase can be won")
  )
}

pub fn begin_surprise(place: Place) {
  solution = solution_for(place)
  setup = draw_setup(place, solution, Random.below(1_000_000_000))
  game.begin(
    Sitting.open("The Luck of the Ballot", setup, solution)
      else panic("only chases that can be won are drawn")
  )
}

pub fn begin_day(day: time.Date) { game.begin(open_day(day, solution_for(place_of(day)))) }

pub fn begin_todays() { begin_day(almanac.look_again()) }
