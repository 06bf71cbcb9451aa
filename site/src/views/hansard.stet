// The official record of the chase, a line to a turn. Before the first turn, it says how to play.
import /site/src/acting
import /site/src/game
import /site/src/rules/exits { open_exits }
import /site/src/rules/floor { Room }
import /site/src/rules/word { Letter, changed_letter }

pub view Hansard() {
  <section class="hansard" aria-label="Hansard">
    <h3>
      if game.chase.turns.is_empty() { "Your duties" } else { "Hansard" }
    </h3>
    if game.chase.turns.is_empty() {
      <p class="duties">
        "A new Speaker has to be dragged to the Chair, and this one has bolted. Each turn, "
        <b>"change one letter of one usher"</b>
        ". He then changes a letter of his own, or stays put. Shut his exits, and land on his word."
      </p>
    }

    // The key starts a chase that's picked up at its latest turn, wherever the last was scrolled
    // to.
    <div
      class="record"
      role="log"
      aria-label="Turns played"
      tabindex={if game.chase.turns.is_empty() { none } else { some(0) }}
      key={game.chases_chosen}
    >
      <ol>
        for at in 0..game.chase.turns.size { <Entry at={at}/> }
      </ol>
    </div>
  </section>
}

view Entry(at: Size) {
  turn = game.chase.turns.get(at) else return
  usher = turn.move.usher
  is_answered = at < game.chase.turns.size - 1 or acting.scene != :replying

  <li class={usher.name}>
    <span class="order">
      "{usher.title} to " <Changed from={turn.before.room_of(usher)} to={turn.move.to}/>
    </span>
    <span class="reply">
      if turn.halfway().is_caught() {
        <b>"Caught!"</b>
      } else if is_answered and turn.reply == turn.before.speaker {
        "He stays put"
      } else if is_answered {
        "He flees to " <Changed from={turn.before.speaker} to={turn.reply}/>
      }
    </span>
    <span class="open-exits">
      if is_answered and not turn.halfway().is_caught() {
        {open_exits(game.chase.floor(), turn.end()).size.with_noun("exit", "exits")}
      }
    </span>

    // This would give the game away, so it waits until the chase is over.
    if game.chase.outcome() != :undecided and game.chase.is_slip(at) {
      <small class="slip">"There was a quicker move here."</small>
    }
  </li>
}

// A word, with a mark on the letter that has just changed.
view Changed(from: Room, to: Room) {
  (before, word) = (game.chase.floor().words[from], game.chase.floor().words[to])

  <span class="word">
    for letter in Letter.all {
      <span class.changed={changed_letter(before, word) == letter}>
        {word[letter.index..letter.index + 1]}
      </span>
    }
  </span>
}
