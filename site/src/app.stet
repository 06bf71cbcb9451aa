// The page's frame, and the claims that cover the whole page. Its parts are in views/, and the
// rules of play are in rules/. arrival.stet opens the first chase, game.stet plays it, and
// saving.stet saves it. README.md has a table of all the files.
import site
import widgets/shortcuts
import widgets/toasts
import widgets/tooltips
import ./game
import ./keys { Shortcut }
import ./progress
import ./results
import ./saving
import ./scrolling
import ./sharing { BrowserCopier, Copier }
import ./shelf
import ./views/calendar { Calendar }
import ./views/chooser { Chooser }
import ./views/help { Help }
import ./views/masthead { Masthead }
import ./views/panel { Panel }
import ./views/stage { Stage }

with Copier = BrowserCopier {}

// The site works in any folder of its host.
const config = site.Config { base: "./" }

// Only playing changes what's kept, apart from shelving a bookmark that's ahead of it. Choosing a
// chase changes no more than its title and its day.
claim never uses Storage.set except [
  shelf.keep,
  shelf.retitle,
  saving.note_opened,
  progress.record_stars,
  results.record,
]

// Only a move gives a day a result. Picking up a capture, or bringing one back by Undo, doesn't.
claim never uses results.record except [game.play]

claim never uses shelf.keep except [
  game.play,
  game.ask_for_hint,
  game.undo,
  game.go_back_to_last_chance,
  game.start_over,
  saving.shelve_bookmark,
]

// No play is saved over another tab's that this one hasn't caught up with.
claim before saving.note_played(_) { shelf.played_elsewhere(_) returned none }
claim never uses shelf.keep except [saving.note_played, saving.shelve_bookmark]

type Popup = chooser | journal | help

var popup: Popup? = none
var listener = shortcuts.Listener()

fn hear_key(event: KeyEvent) {
  // The only field to type in takes nothing but letters, so the shortcuts work there too.
  match @listener.press(KeyEvent { ..event, in_text_field: false }, keys.commands) {
    some(shortcut) => run(shortcut)
    none => if keys.starts_a_word(event) { Window.focus("word") }
  }
}

fn run(shortcut: Shortcut) {
  match shortcut {
    :select_pike => game.select(:pike)
    :select_mace => game.select(:mace)
    :undo => game.undo()
    :hint => game.ask_for_hint()
    :help => @popup = :help
  }

  scrolling.follow(:shortcut(shortcut))
}

view Page() {
  <div class="page dark" on.keydown={hear_key(event)}>
    <Masthead
      on.browse={@popup = :chooser}
      on.journal={@popup = :journal}
      on.help={@popup = :help}
    />
    <main>
      <Stage/>
      <Panel on.browse={@popup = :chooser}/>
    </main>
    match @popup {
      some(:chooser) => <Chooser on.close={@popup = none}/>
      some(:journal) => <Calendar on.close={@popup = none}/>
      some(:help) => <Help on.close={@popup = none}/>
      none => {}
    }
    <toasts.ToastList/>
    <tooltips.Tooltips/>
  </div>
}
