// The order paper, from which a chase is chosen.
import icons { Icon }
import widgets/dialog
import widgets/tabs
import /site/src/choices
import /site/src/game
import /site/src/order_paper { is_named, listings, open_chase }
import /site/src/palace { Place }
import /site/src/progress
import /site/src/sitting { Sitting }
import ./heading { DialogHeading }
import ./shelf_watch { watch_shelf }
import ./stars { Stars }

pub view Chooser(on.close) {
  var place = game.sitting.setup.place
  live solution = choices.solve(@place)

  // A chase that couldn't be won would be left off the paper.
  live offers = listings
    .filter(listing => listing.setup.place == @place)
    .filter_map(listing => open_chase(listing.setup, @solution))

  live shelf = watch_shelf([@place], @solution)
  live others = @shelf.under_way.filter(sitting => not is_named(sitting.setup))

  fn choose(sitting: Sitting) {
    game.begin(sitting)
    on.close()
  }

  <dialog.Dialog class="chooser" aria-label="The order paper" on.close={on.close()}>
    <DialogHeading title="The order paper" on.close={on.close()}/>
    <tabs.Tabs
      id="places"
      aria-label="Places"
      items={Place.all}
      selected={@place}
      on.select={@place = value}
    >
      view label(tab) { {tab.title} }
    </tabs.Tabs>
    <tabs.Panel id="places">
      <p class="blurb">"{@solution.floor.words.size} words. {@place.blurb}"</p>
      <ol>
        for offer in @offers key offer.title {
          left: read Sitting? = @shelf.under_way.first_where(it => it.setup == offer.setup)
          <li>
            <Offer
              offer={offer}
              limit={left?.chase.limit else offer.chase.limit}
              turns_played={left?.chase.turns.size}
              on.choose={choose(offer)}
            />
          </li>
        }
      </ol>
      <button
        class="surprise"
        on.click={
          choices.begin_surprise(@place)
          on.close()
        }
      >
        <Icon name={icons.dices}/>"Surprise me in the {@place.title}"
      </button>
      if not @others.is_empty() {
        <h3>"Also under way"</h3>
        <ul>
          for other in @others key other.setup.code() {
            <li><OtherChase sitting={other} on.choose={choose(other)}/></li>
          }
        </ul>
      }
    </tabs.Panel>
  </dialog.Dialog>
}

// `turns_played` is none unless the chase is under way.
view Offer(offer: Sitting, limit: Size, turns_played: Size?, on.choose) {
  stars = progress.best_stars(offer.setup)

  <button
    class="plain offer"
    aria-current={offer.setup == game.sitting.setup}
    on.click={on.choose()}
  >
    <span class="fugitive">{offer.setup.speaker}</span>
    <span class="about">
      <b>{offer.title}</b>
      <small>"Within {limit.with_noun("turn", "turns")}"</small>
      if turns_played is some(turns) { <Played turns={turns}/> }
    </span>
    <Stars class="stars" won={stars} role="img" aria-label="{stars} of 3 stars"/>
  </button>
}

// A daily, surprise or linked chase. Several can share a title, so their words tell them apart.
view OtherChase(sitting: Sitting, on.choose) {
  setup = sitting.setup

  <button class="plain other" aria-current={setup == game.sitting.setup} on.click={on.choose()}>
    <span class="fugitive" aria-hidden="true">{setup.speaker}</span>
    <span class="about">
      <b>{sitting.title}</b>
      <small>"From {setup.pike}, {setup.mace}, {setup.speaker}"</small>
      <Played turns={sitting.chase.turns.size}/>
    </span>
  </button>
}

view Played(turns: Size) {
  <span class="played">"Under way: {turns.with_noun("turn", "turns")} played"</span>
}
