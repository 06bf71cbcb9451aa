// The stars that have been earned, which are kept in the browser.
import json { Json }
import storage
import ./order_paper { is_named, listings }
import ./setup { Setup }

type Stars = Int where 0 <= it <= 3

// The best result for each listed chase, by its code.
data Progress { stars: Map<Text, Stars> = Map() }
Progress is Json

live progress = storage.slot("reluctant-speaker.progress", Progress {})

pub live total_stars = listings.sum(listing => best_stars(listing.setup))

pub fn best_stars(setup: Setup) -> Int { @progress.value.stars.get(setup.code()) else 0 }

pub fn record_stars(setup: Setup, stars: Stars) {
  if not is_named(setup) { return }
  code = setup.code()
  @progress.change(it => it.stars[code] = max(stars, it.stars.get(code) else 0))
}
