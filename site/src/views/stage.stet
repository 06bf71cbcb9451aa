// The lit part of the page, which holds the map.
import /site/src/acting
import /site/src/game
import /site/src/notices
import /site/src/patter { remark }
import ./figures { ExitSign }
import ./map { PalaceMap }

pub view Stage() {
  <section id="stage" class="stage in-{game.sitting.setup.place.name}" aria-label="The map">
    <div class="top">
      <q>{remark(game.mood, game.chase.start.speaker + game.chase.turns.size)}</q>
      if acting.scene != :seated { <ExitCount/> }
    </div>
    <div class="floor"><PalaceMap key={game.sitting.setup.code()}/></div>
    if acting.scene == :seated { <OrderPapers/> }
    <Caption/>
  </section>
}

view ExitCount() {
  (open, all) = (game.safe_exits.size, game.exits.size)

  <p class="exits">
    <span class="signs">
      for at in 0..all { <Sign is_open={at < open}/> }
    </span>
    <span class="exit-count">
      "{open} of {all.with_noun("exit", "exits")} "
      if game.previewed is none { "open" } else { "left" }
    </span>
  </p>
}

// The members throw their order papers in the air. The sums only scatter them.
view OrderPapers() {
  <div class="papers" aria-hidden="true">
    for paper in 0..28 {
      <span
        style.left="{paper * 37 % 100}%"
        style.animation-delay="{paper * 53 % 17 * 90}ms"
        style.animation-duration="{2200 + paper * 29 % 11 * 160}ms"
      ></span>
    }
  </div>
}

view Caption() {
  is_cornered = game.move_for(game.shown.speaker) is not none

  <div id="caption" class="caption">
    <p id="notice" role="status">
      if notices.showing is some(notice) {
        <NoticeText notice={notice}/>
      } else if is_cornered {
        "He's cornered! Land on {game.plan.words[game.shown.speaker]}."
      }
    </p>
    if notices.showing is none and not is_cornered and acting.scene is :waiting | :replying {
      <Legend/>
    }
  </div>
}

view NoticeText(notice: notices.Notice) {
  match notice {
    :refused(reason) => <span class="refusal">{reason}</span>
    :hint(move) => "The Clerk whispers: send {move.usher.title} to {game.plan.words[move.to]}."
    :caught_up => "This tab has caught up with your play in another."
    :too_late => {
      <span class="refusal">"He can't be caught in time from here."</span>
      <button class="small primary" on.click={game.go_back_to_last_chance()}>
        "Go back to turn {game.chase.last_chance() + 1}"
      </button>
    }
  }
}

view Legend() {
  <ul class="legend">
    <li><span class="swatch pike"></span><span class="swatch mace"></span>"Your moves"</li>
    <li><Sign is_open={true}/>"Open exit"</li>
    <li><Sign is_open={false}/>"Watched exit"</li>
  </ul>
}

view Sign(is_open: Bool) {
  <svg class="sign" viewBox="-11 -11 22 22" aria-hidden="true">
    <ExitSign is_open={is_open} key={is_open}/>
  </svg>
}
