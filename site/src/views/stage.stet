// The lit part of the page, which holds the map.
import /site/src/game
import ./map { PalaceMap }

pub view Stage() {
  <section class="stage in-{game.sitting.setup.place.name}" aria-label="The map">
    <div class="floor"><PalaceMap key={game.sitting.setup.code()}/></div>
    <p class="caption" role="alert">
      if game.objection is some(reason) { <strong>{reason}</strong> }
    </p>
  </section>
}
