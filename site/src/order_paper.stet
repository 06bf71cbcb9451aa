// The order paper: the chases that have names, in the order in which they're meant to be played.
import ./palace { Place }
import ./rules/solver { Solution }
import ./setup { Setup, solve_place }
import ./sitting { Sitting }

pub data Listing { key title: Text, setup: Setup }

fn listing(place: Place, pike: Str, mace: Str, speaker: Str, title: Str) -> Listing {
  Listing { title, setup: Setup { place, pike, mace, speaker } }
}

pub const listings: List<Listing> = [
  listing(:cloakroom, "PIN", "BIG", "BAN", "A Modest Refusal"),
  listing(:cloakroom, "BIN", "PIG", "PAN", "Just Fetching My Hat"),
  listing(:cloakroom, "BEG", "PEG", "TAN", "Behind the Overcoats"),
  listing(:cloakroom, "BEG", "BAG", "PEN", "A Point of Order"),
  listing(:cloakroom, "TAG", "TAN", "PIN", "The Wrong Umbrella"),
  listing(:tearoom, "SAP", "POT", "HIT", "One More Cup"),
  listing(:tearoom, "HOP", "HOT", "SAT", "The Bun Amendment"),
  listing(:tearoom, "SIT", "SIP", "TOP", "Under the Trolley"),
  listing(:tearoom, "PAT", "POP", "TIP", "A Storm in a Teacup"),
  listing(:tearoom, "TIN", "TON", "HIP", "The Long Adjournment"),
  listing(:library, "BAT", "BIN", "LAD", "Silence, Please"),
  listing(:library, "PAD", "MAT", "PIN", "First Reading"),
  listing(:library, "PIT", "PAN", "BAD", "Second Reading"),
  listing(:library, "BED", "LIT", "PAT", "Third Reading"),
  listing(:library, "LED", "MAN", "BIT", "Long Overdue"),
  listing(:terrace, "SAY", "HOE", "BOG", "A Breath of Air"),
  listing(:terrace, "RAW", "DUE", "BOY", "Hedging"),
  listing(:terrace, "ROW", "BAY", "DOG", "The Garden Path"),
  listing(:terrace, "SOY", "PAW", "HOG", "Sitting on the Fence"),
  listing(:terrace, "HUE", "FIR", "FOG", "The Floating Voter"),
  listing(:cellars, "BUN", "RIM", "PIT", "The Lower House"),
  listing(:cellars, "BIN", "BAG", "RUT", "Over a Barrel"),
  listing(:cellars, "PUN", "PEG", "RAG", "The Shadow Cabinet"),
  listing(:cellars, "HOT", "BAT", "RUM", "Gunpowder and Plot"),
  listing(:cellars, "HOG", "HIM", "BIG", "The Filibuster"),
]

pub fn is_named(setup: Setup) -> Bool {
  claim result == any listed in listings { listed.setup == setup }

  listings.any(it => it.setup == setup)
}

// A chase from its start, under its name if it has one. `solution` is that of the setup's place.
// The result is none if the chase can't be offered.
pub fn open_chase(setup: Setup, solution: Frozen<Solution>) -> Sitting? {
  title = listings.first_where(it => it.setup == setup)?.title else "A Private Member's Chase"
  Sitting.open(title, setup, solution)
}

// The chase that follows this one. It's none for the last, and for one that isn't listed.
pub fn listing_after(setup: Setup) -> Listing? {
  listings.get((try listings.find_where(it => it.setup == setup)) + 1)
}

// The fewest turns were worked out by a separate solver, when the chases were chosen.
test "every listed chase is offered with two turns to spare, and the hints win it in the fewest" {
  var pars = List<List<Int>>()
  for place in Place.all {
    solution = solve_place(place)
    pars.push(listings.filter(it => it.setup.place == place).map(it => {
      var chase = it.setup.chase(solution) else panic("{it.title} isn't offered")
      while chase.hint() is some(move) { expect chase.play(move) }
      expect chase.outcome() == :caught and chase.turns_left() == 2
      Int(chase.turns.size)
    }))
  }

  expect pars
    == [[2, 3, 4, 4, 5], [3, 4, 5, 6, 8], [4, 6, 7, 8, 10], [5, 7, 8, 10, 12], [6, 8, 11, 14, 17]]
}

test "each chase leads to the next, from one place into another" {
  expect listing_after(listings[4].setup)?.title == "One More Cup"
  expect listing_after(listings[24].setup) is none
}
