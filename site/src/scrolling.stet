// In a small window the page scrolls, and the browser follows the focus to the field or the
// verdict. This brings the map, and what's said below it, back into sight. It leaves the page still
// while someone taps out their moves.
import browser
import ./acting
import ./game
import ./notices

pub fn show_map() { Window.scroll_into_view("stage") }

live has_verdict = acting.scene is :seated | :fled

task follow_the_verdict {
  restart on @has_verdict

  show_the_chase(is_new: false)
}

task follow_the_choice {
  restart on game.chases_chosen

  show_the_chase(is_new: true)
}

// If there isn't room for them all, the terms of a new chase win over the map, and a verdict over
// both.
fn show_the_chase(is_new: Bool) {
  // Before the first turn, the terms are worth reading too.
  if game.chase.turns.is_empty() { Window.scroll("html", 0, 0) } else { show_map() }
  if is_new {
    Window.scroll("panel", 0, 0)
    Window.scroll_into_view("terms")
  }

  if @has_verdict { Window.scroll_into_view("verdict") }
}

task follow_the_notices {
  restart on notices.given

  if notices.showing is none { return }
  await next_draw()

  // Each step scrolls no further than it has to, so the later ones win if they don't all fit.
  if is_out_of_sight("notice") or is_out_of_sight("hint-ring") {
    show_map()
    Window.scroll_into_view("caption")
  }

  Window.scroll_into_view("hint-ring")
  Window.scroll_into_view("notice")
}

// Whether the element is on the page, and a whole pixel of it is above or below the window.
fn is_out_of_sight(id: Str) -> Bool {
  box = (document.get_element_by_id(id) else return false).get_bounding_client_rect()
  box.top <= -1.0 or box.bottom >= window.inner_height + 1.0
}
