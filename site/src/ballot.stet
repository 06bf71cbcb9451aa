// Chases that are drawn by lot: one for each day, and any number on demand.
import random
import time
import ./palace { Place }
import ./rules/chase { is_apart }
import ./rules/exits { open_exit_count, open_exits }
import ./rules/position { Position, can_catch }
import ./rules/solver { Solution, all_positions }
import ./rules/word { Word }
import ./setup { Setup, solve_place }

// How long a drawn chase should take at best, to be neither dull nor a slog.
table par_range(place: Place) -> (Int, Int) {
  :cloakroom => (3, 5)
  :tearoom   => (4, 8)
  :library   => (5, 9)
  :terrace   => (6, 10)
  :cellars   => (6, 11)
}

// Whether it can be won, takes as long as its place asks, and gives him two ways out at the start.
spec fn is_worth_drawing(place: Place, words: [Word], start: Position) -> Bool {
  is_apart(words, start)
    and can_catch(words, start, par_range(place).1)
    and not can_catch(words, start, par_range(place).0 - 1)
    and open_exit_count(words, start) >= 2
}

// `solution` is that of the place. The speaker always starts with a choice of exits.
pub fn draw_setup(place: Place, solution: Solution, seed: Int) -> Setup {
  claim result.place == place
  claim any start: Position {
    result.describes(solution.floor.words, start)
      and is_worth_drawing(place, solution.floor.words, start)
  }

  // Whatever the ranges are, it's never over in two turns, and `Sitting.open` never turns it down.
  claim any start: Position {
    result.describes(solution.floor.words, start) and not can_catch(solution.floor.words, start, 2)
  }

  claim result.can_be_won(solution.floor.words)

  (shortest, longest) = par_range(place)
  words = solution.floor.words
  starts = all_positions(words).filter(start => {
    is_apart(words, start)
      and solution.delay(start) is some(par)
      and shortest <= par <= longest
      and open_exits(solution.floor, start).size >= 2
  })

  var lots = random.new(seed)
  start = lots.choice(starts) else panic("every place has chases in its range")
  Setup { place, pike: words[start.pike], mace: words[start.mace], speaker: words[start.speaker] }
}

const daily_places: List<Place> = [:tearoom, :library, :terrace, :cellars]

// Everyone gets the same chase on the same date.
pub fn seed_of(day: time.Date) -> Int { (day.year * 100 + day.month) * 100 + day.day }

pub proof fn no_two_dates_share_a_seed(day: time.Date, other: time.Date) {
  claim if seed_of(day) == seed_of(other) { day == other }
}

pub fn place_of(day: time.Date) -> Place { daily_places[seed_of(day).floor_mod(daily_places.size)] }

test "a drawn chase is always offered, and its length is in its place's range" {
  for place in Place.all {
    solution = solve_place(place)
    (shortest, longest) = par_range(place)
    setups = [0, 1, 2, 3, 4, 5].map(seed => draw_setup(place, solution, seed))
    expect Set.of(setups).size > 3
    for setup in setups {
      expect setup.chase(solution) is some(chase) and shortest <= chase.par() <= longest
    }
  }
}

expect Place.all.map(par_range) == [(3, 5), (4, 8), (5, 9), (6, 10), (6, 11)]
