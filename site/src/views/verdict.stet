// What the panel says once the chase is over.
import icons { Icon }
import /site/src/choices
import /site/src/game
import /site/src/honors { Honor, is_earned }
import /site/src/order_paper { listing_after }

pub view Triumph(on.browse) {
  <section id="verdict" class="verdict" role="status">
    <h3>"Dragged to the Chair!"</h3>
    <p>
      "You caught him on {game.plan.words[game.shown.speaker]} in {game.chase.turns.size.with_noun("turn", "turns")}."
    </p>
    <ul>
      for honor in Honor.all {
        has_earned = is_earned(honor, game.chase, game.sitting.has_had_hint)
        <li class.earned={has_earned}>
          <Icon name={icons.star}/>
          if not has_earned { <span class="sr-only">"Not earned: "</span> }
          <span class="honor">{honor.title}</span>
        </li>
      }
    </ul>
    match listing_after(game.sitting.setup) {
      some(next) => <button class="primary" autofocus on.click={choices.begin_listing(next)}>
        "Next chase"<Icon name={icons.arrow_right}/>
      </button>
      none => <button class="primary" autofocus on.click={on.browse()}>
        "Choose another chase"
      </button>
    }
  </section>
}

pub view Defeat() {
  turn = game.chase.last_chance() + 1

  <section id="verdict" class="verdict" role="status">
    <h3>"He got away!"</h3>
    <p>
      "Your turns are up, and the House has no Speaker. You could still have caught him from turn {turn}."
    </p>
    <button class="primary" autofocus on.click={game.go_back_to_last_chance()}>
      "Go back to turn {turn}"
    </button>
  </section>
}
