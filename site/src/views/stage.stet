// The lit part of the page, which holds the map.
import /site/src/game
import ./map { PalaceMap }

pub view Stage() {
  <section class="stage in-{game.sitting.setup.place.name}" aria-label="The map">
    <div class="floor"><PalaceMap key={game.sitting.setup.code()}/></div>
  </section>
}
