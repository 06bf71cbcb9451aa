// What the panel says once the chase is over.
import icons { Icon }
import /site/src/choices
import /site/src/daily { day_caught }
import /site/src/game
import /site/src/honors { Honor, is_earned }
import /site/src/links { link_to_dare }
import /site/src/order_paper { listing_after }
import /site/src/results
import /site/src/scrolling
import /site/src/sharing { copy_text, result_text }

pub view Triumph(on.browse) {
  // What the browser has just refused to copy.
  var uncopied: Text? = none

  action share(text: Text, confirmation: Text) {
    skip if running

    if await copy_text(text, confirmation) {
      @uncopied = none
    } else {
      @uncopied = text
      scrolling.follow(:copy_refused)
    }
  }

  <section id="verdict" class="verdict" role="status">
    <h3>"Dragged to the Chair!"</h3>
    <p>
      "You caught him on {game.plan.words[game.shown.speaker]} in {game.chase.turns.size.with_noun("turn", "turns")}."
    </p>
    <ul>
      for honor in Honor.all {
        has_earned = is_earned(honor, game.chase, game.sitting.has_had_hint)
        <li class.earned={has_earned}>
          <Icon name={icons.star}/>
          if not has_earned { <span class="sr-only">"Not earned: "</span> }
          <span class="honor">{honor.title}</span>
        </li>
      }
    </ul>
    if day_caught(game.sitting) is some(day) {
      <div class="sharing">
        <p class="streak">"Streak: " <b>{results.streak.with_noun("day", "days")}</b></p>
        <button on.click={share(result_text(game.sitting, day), "Your result has been copied.")}>
          <Icon name={icons.clipboard_copy}/>"Copy my result"
        </button>
      </div>
    }
    if @uncopied is some(text) {
      <label key={text}>
        "The browser wouldn't copy it, so here it is."
        <textarea readonly autofocus rows="4" value={text}></textarea>
      </label>
    }
    <div class="onward">
      <button
        on.click={share(
          link_to_dare(game.sitting.setup, game.chase.turns.size),
          "A link to your dare has been copied.",
        )}
      >
        "Dare a friend"
      </button>
      match listing_after(game.sitting.setup) {
        some(next) => <button class="primary" autofocus on.click={choices.begin_listing(next)}>
          "Next chase"<Icon name={icons.arrow_right}/>
        </button>
        none => <button class="primary" autofocus on.click={on.browse()}>
          "Choose another chase"
        </button>
      }
    </div>
  </section>
}

pub view Defeat() {
  turn = game.chase.last_chance() + 1

  <section id="verdict" class="verdict" role="status">
    <h3>"He got away!"</h3>
    <p>
      "Your turns are up, and the House has no Speaker. You could still have caught him from turn {turn}."
    </p>
    <button class="primary" autofocus on.click={game.go_back_to_last_chance()}>
      "Go back to turn {turn}"
    </button>
  </section>
}
