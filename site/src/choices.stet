// The ways to start another chase.
import time
import ./almanac
import ./ballot { draw_setup, place_of }
import ./daily { open_day }
import ./game
import ./kept { Kept }
import ./order_paper { Listing }
import ./palace { Place }
import ./rules/solver { Solution }
import ./setup { Setup, solve_place }
import ./sitting { Sitting }

// The largest place takes a moment to solve, so the present one's solution is used again.
pub fn solution_for(place: Place) -> Frozen<Solution> {
  if place == game.sitting.setup.place { game.chase.solution } else { solve_place(place) }
}

// Those that play back legally. A place is only solved if it has any.
pub fn pick_up_all(shelved: [Kept]) -> List<Sitting> {
  Place.all.flat_map(place => {
    own = shelved.filter(kept => Setup.from_code(kept.bookmark.code)?.place == place)
    if own.is_empty() {
      List<Sitting>()
    } else {
      solution = solution_for(place)
      own.filter_map(kept => kept.pick_up(place, solution))
    }
  })
}

pub fn begin_listing(listing: Listing) {
  solution = solution_for(listing.setup.place)
  game.begin(
    Sitting.open(listing.title, listing.setup, solution) else panic("every listed chase can be won")
  )
}

pub fn begin_surprise(place: Place) {
  solution = solution_for(place)
  setup = draw_setup(place, solution, Random.below(1_000_000_000))
  game.begin(
    Sitting.open("The Luck of the Ballot", setup, solution)
      else panic("only chases that can be won are drawn")
  )
}

pub fn begin_day(day: time.Date) { game.begin(open_day(day, solution_for(place_of(day)))) }

pub fn begin_todays() { begin_day(almanac.look_again()) }
