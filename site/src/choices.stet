// The ways to start another chase.
import time
import ./almanac
import ./ballot { draw_setup, place_of }
import ./daily { open_day }
import ./game
import ./kept { Kept }
import ./order_paper { Listing, open_chase }
import ./palace { Place }
import ./rules/solver { Solution }
import ./setup { Setup, solution_for }
import ./sitting { Sitting }

pub fn solve(place: Place) -> Frozen<Solution> { solution_for(place, game.chase.solution) }

// Those that play back legally. A place is only solved if it has any.
pub fn pick_up_all(shelved: [Kept]) -> List<Sitting> {
  Place.all.flat_map(place => {
    own = shelved.filter(kept => Setup.from_code(kept.bookmark.code)?.place == place)
    if own.is_empty() {
      List<Sitting>()
    } else {
      solution = solve(place)
      own.filter_map(kept => kept.pick_up(place, solution))
    }
  })
}

pub fn begin_listing(listing: Listing) {
  solution = solve(listing.setup.place)
  game.begin(open_chase(listing.setup, solution) else panic("every listed chase can be won"))
}

pub fn begin_surprise(place: Place) {
  solution = solve(place)
  setup = draw_setup(place, solution, Random.below(1_000_000_000))
  game.begin(
    Sitting.open("The Luck of the Ballot", setup, solution)
      else panic("only chases that can be won are drawn")
  )
}

pub fn begin_day(day: time.Date) { game.begin(open_day(day, solve(place_of(day)))) }

pub fn begin_todays() { begin_day(almanac.look_again()) }
