// In one column the page scrolls, and the browser follows the focus to the field or the verdict.
// This brings the map back into sight. It leaves the page still while someone taps out their moves.
import ./game

pub fn show_map() { Window.scroll_into_view("stage") }

live has_verdict = game.scene is :seated | :fled

task follow_the_chase {
  restart on @has_verdict, game.chases_chosen

  // Before the first turn, the terms are worth reading too.
  if game.chase.turns.is_empty() { Window.scroll("html", 0, 0) } else { show_map() }

  // If there isn't room for both, the verdict is the one that's shown whole.
  if @has_verdict { Window.scroll_into_view("verdict") }
}
