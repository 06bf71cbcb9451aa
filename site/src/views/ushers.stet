// The two ways to give an order without the map: by changing a letter, or by typing a word.
import /site/src/game
import /site/src/rules/position { Move, Usher, legal_moves }
import /site/src/rules/word { Letter, changed_letter }
import /site/src/scrolling
import ./figures { UsherFigure }

pub view UsherCards() {
  <div class="ushers">
    for usher in Usher.all { <UsherCard usher={usher}/> }
  </div>
}

// An usher's word, like a combination lock. Under each letter are those that it can become.
view UsherCard(usher: Usher) {
  word = game.chase.floor().words[game.shown.room_of(usher)]
  moves = legal_moves(game.chase.floor(), game.shown).filter(move => move.usher == usher)

  <section
    class="usher {usher.name}"
    class.selected={game.selected == usher}
    aria-label="{usher.title}, on {word}"
    tabindex="-1"
  >
    <button class="plain name" aria-pressed={game.selected == usher} on.click={game.select(usher)}>
      <svg viewBox="-28 -70 56 72" aria-hidden="true"><UsherFigure usher={usher}/></svg>
      {usher.title}
    </button>
    <div class="lock">
      for letter in Letter.all {
        <div class="wheel">
          <span class="letter">{word[letter.index..letter.index + 1]}</span>
          for move in moves key move.to {
            to = game.chase.floor().words[move.to]
            if changed_letter(word, to) == letter {
              <LetterButton move={move} word={to}>
                {to[letter.index..letter.index + 1]}
              </LetterButton>
            }
          }
        </div>
      }
    </div>
  </section>
}

view LetterButton(move: Move, word: Str, children: view()) {
  <button
    class="plain choice"
    aria-label="{move.usher.title} to {word}"
    aria-disabled={not game.can_move}
    on.click={game.play(move)}
    on.pointermove={game.point_at(move)}
    on.pointerleave={game.point_at(none)}
    on.focus={if has_keyboard_focus() { game.point_at(move) }}
    on.blur={game.point_at(none)}
  >
    children()
  </button>
}

// A tap gives a button the focus too, and it stays there after the finger has gone.
fn has_keyboard_focus() -> Bool { not Window.find(":focus-visible", "").is_empty() }

pub view WordField() {
  var typed = ""

  fn send() {
    if @typed.is_blank() { return }
    game.send_typed(@typed.trim().upper_ascii())
    @typed = ""
    scrolling.follow(:word_sent)
  }

  <form on.submit={send()}>
    <input
      id="word"
      aria-label="Type a word"
      placeholder="Or type a word"
      autocomplete="off"
      spellcheck="false"
      value={edit @typed}
    />
    <button disabled={@typed.is_blank()}>"Send"</button>
  </form>
}
