// The ways to start another chase.
import time
import ./almanac
import ./ballot { draw_setup, place_of }
import ./daily { open_day }
import ./game
import ./order_paper { Listing, open_chase }
import ./palace { Place }
import ./rules/solver { Solution }
import ./setup { Setup, solution_for }
import ./sitting { Sitting }

pub fn solve(place: Place) -> Frozen<Solution> { solution_for(place, game.chase.solution) }

pub fn begin_listing(listing: Listing) {
  solution = solve(listing.setup.place)
  game.begin(open_chase(listing.setup, solution) else panic("every listed chase can be won"))
}

pub fn begin_surprise(place: Place) {
  solution = solve(place)
  setup = draw_setup(place, solution, Random.below(1_000_000_000))
  game.begin(
    Sitting.open("The Luck of the Ballot", setup, solution)
      else panic("only chases that can be won are drawn")
  )
}

pub fn begin_day(day: time.Date) { game.begin(open_day(day, solve(place_of(day)))) }

pub fn begin_todays() { begin_day(almanac.look_again()) }
