// Which chase the page opens with, and the bookmark that lets it carry on after a reload.
import storage
import widgets/toasts
import ./bookmark { Bookmark }
import ./links { forget_link, linked_code }
import ./order_paper { listings, title_of }
import ./setup { Setup }
import ./sitting { Sitting }

live saved = storage.slot("reluctant-speaker.bookmark", start_of(listings[0].setup))

fn start_of(setup: Setup) -> Bookmark { Bookmark { title: title_of(setup), code: setup.code() } }

pub fn save(sitting: Sitting) { @saved.set(Bookmark.of(sitting)) }

// The chase in the link, or else the one that was being played, or else the very first.
pub fn first_sitting() -> Sitting {
  linked_sitting()
    else @saved.value.resume()
    else start_of(listings[0].setup).resume()
    else panic("every listed chase can be won")
}

fn linked_sitting() -> Sitting? {
  setup = try Setup.from_code(try linked_code())

  // Following a link to the chase that's being played doesn't lose its turns.
  if @saved.value.code == setup.code() and @saved.value.resume() is some(sitting) { return sitting }
  start_of(setup).resume()
}

// Finishes with the link, once the page has opened with `sitting`.
pub fn acknowledge_link(sitting: Sitting) {
  code = linked_code() else return
  if Setup.from_code(code) == sitting.setup {
    save(sitting)
  } else {
    toasts.show(
      "That link isn't to a chase that can be won, so here's another.",
      kind: :warning,
      duration: 10s,
    )
  }

  forget_link()
}
