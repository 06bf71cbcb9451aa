// The panel beside the map: the terms of the chase, and the controls.
import icons { Icon }
import /site/src/acting
import /site/src/game
import ./hansard { Hansard }
import ./ushers { UsherCards, WordField }
import ./verdict { Defeat, Triumph }

pub view Panel(on.browse) {
  <aside id="panel">
    <Terms/>
    match acting.scene {
      :seated => <Triumph on.browse={on.browse()}/>
      :fled => <Defeat/>
      else => {
        <UsherCards/>
        <WordField key={game.chases_chosen}/>
      }
    }
    <div class="tools">
      <button disabled={not game.can_undo} on.click={game.undo()}>
        <Icon name={icons.undo_2}/>"Undo"
      </button>
      <button
        disabled={game.chase.turns.is_empty() and not game.sitting.has_had_hint}
        on.click={game.start_over()}
      >
        <Icon name={icons.rotate_ccw}/>"Start over"
      </button>
      <button disabled={game.chase.outcome() != :undecided} on.click={game.ask_for_hint()}>
        <Icon name={icons.lightbulb}/>"Hint"
      </button>
    </div>
    <Hansard/>
  </aside>
}

view Terms() {
  <section id="terms" class="terms">
    <p class="place">"The {game.sitting.setup.place.title}"</p>
    <h2>{game.sitting.title}</h2>
    <p class="promise">
      "Catch him within " <strong>{game.chase.limit.with_noun("turn", "turns")}</strong>
      ". It can be done in {game.chase.par()}."
    </p>
    <div class="clock">
      <div class="pips" aria-hidden="true">
        for at in 0..game.chase.limit {
          mover = game.chase.turns.get(at)?.move.usher
          <span
            class.pike={mover == :pike}
            class.mace={mover == :mace}
            class.spare={at >= game.chase.par()}
          ></span>
        }
      </div>
      <span class="turns-left">"{game.chase.turns_left().with_noun("turn", "turns")} left"</span>
    </div>
  </section>
}
