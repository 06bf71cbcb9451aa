// The order paper, from which a chase is chosen.
import icons { Icon }
import widgets/dialog
import widgets/tabs
import /site/src/choices
import /site/src/game
import /site/src/order_paper { listings }
import /site/src/palace { Place }
import /site/src/progress
import /site/src/sitting { Sitting }
import ./heading { DialogHeading }

pub view Chooser(on.close) {
  var place = game.sitting.setup.place
  live solution = choices.solution_for(@place)

  // A chase that couldn't be won would be left off the paper.
  live offers = listings
    .filter(listing => listing.setup.place == @place)
    .filter_map(listing => Sitting.open(listing.title, listing.setup, @solution))

  <dialog.Dialog class="chooser" aria-label="The order paper" on.close={on.close()}>
    <DialogHeading title="The order paper" on.close={on.close()}/>
    <tabs.Tabs
      id="places"
      aria-label="Places"
      items={Place.all}
      selected={@place}
      on.select={@place = value}
    >
      view label(tab) { {tab.title} }
    </tabs.Tabs>
    <tabs.Panel id="places">
      <p class="blurb">"{@solution.floor.words.size} words. {@place.blurb}"</p>
      <ol>
        for offer in @offers key offer.title {
          <li>
            <Offer
              offer={offer}
              on.choose={
                game.begin(offer)
                on.close()
              }
            />
          </li>
        }
      </ol>
      <button
        class="surprise"
        on.click={
          choices.begin_surprise(@place)
          on.close()
        }
      >
        <Icon name={icons.dices}/>"Surprise me in the {@place.title}"
      </button>
    </tabs.Panel>
  </dialog.Dialog>
}

view Offer(offer: Sitting, on.choose) {
  stars = progress.best_stars(offer.setup)

  <button
    class="plain offer"
    aria-current={offer.setup == game.sitting.setup}
    on.click={on.choose()}
  >
    <span class="fugitive">{offer.setup.speaker}</span>
    <span class="about">
      <b>{offer.title}</b>
      <small>"Within {offer.chase.limit.with_noun("turn", "turns")}"</small>
    </span>
    <span class="stars" role="img" aria-label="{stars} of 3 stars">
      for star in 0..3 {
        <span class.won={star < stars}><Icon name={icons.star}/></span>
      }
    </span>
  </button>
}
