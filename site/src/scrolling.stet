// In a small window the page scrolls, and the browser follows the focus to the field or the
// verdict. All that's brought back into sight is decided here, and other files only say what has
// happened. The page is left still while someone taps out their moves.
import browser
import ./acting
import ./game
import ./keys { Shortcut }
import ./notices

pub type Happening =
  | word_sent
  | shortcut(Shortcut)
  | copy_refused
  | chase_chosen
  | verdict_came_or_went
  | notice_drawn

// Each step scrolls no further than it has to, so the later ones win if they don't all fit.
pub fn follow(happening: Happening) {
  match happening {
    // A hint is followed by its notice, which only scrolls the page if it has to.
    :shortcut(:help | :hint) => {}
    :shortcut(_) | :word_sent => show_map()
    :copy_refused => show_verdict()
    :chase_chosen => {
      show_chase()
      Window.scroll("panel", 0, 0)
      Window.scroll_into_view("terms")
      show_verdict()
    }
    :verdict_came_or_went => {
      show_chase()
      show_verdict()
    }
    :notice_drawn => {
      if is_out_of_sight("notice") or is_out_of_sight("hint-ring") {
        show_map()
        Window.scroll_into_view("caption")
      }

      Window.scroll_into_view("hint-ring")
      Window.scroll_into_view("notice")
    }
  }
}

live has_verdict = acting.scene is :seated | :fled

task follow_the_verdict {
  restart on @has_verdict

  follow(:verdict_came_or_went)
}

task follow_the_choice {
  restart on game.chases_chosen

  follow(:chase_chosen)
}

task follow_the_notices {
  restart on notices.given

  if notices.showing is none { return }
  await next_draw()
  follow(:notice_drawn)
}

fn show_map() { Window.scroll_into_view("stage") }

// Before the first turn, the terms are worth reading too.
fn show_chase() {
  if game.chase.turns.is_empty() { Window.scroll("html", 0, 0) } else { show_map() }
}

fn show_verdict() {
  if @has_verdict { Window.scroll_into_view("verdict") }
}

// Whether the element is on the page, and a whole pixel of it is above or below the window.
fn is_out_of_sight(id: Str) -> Bool {
  box = (document.get_element_by_id(id) else return false).get_bounding_client_rect()
  box.top <= -1.0 or box.bottom >= window.inner_height + 1.0
}
