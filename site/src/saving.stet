// Saves the chase that's on the page. It goes in the bookmark, which is what a reload resumes, and
// while it's under way it goes on the shelf too.
import storage
import widgets/toasts
import ./bookmark { Bookmark }
import ./order_paper { listings }
import ./rules/solver { Solution }
import ./shelf
import ./sitting { Sitting }

// Until anything has been saved, it marks the start of the very first chase.
live bookmark = storage.slot("reluctant-speaker.bookmark", Bookmark {
  title: listings[0].title,
  code: listings[0].setup.code(),
})

pub live last_code = @bookmark.value.code

// Makes this the chase that a reload resumes.
pub fn note_opened(sitting: Sitting) { @bookmark.set(Bookmark.of(sitting)) }

// Saves the choice of a chase. If it's under way, it's kept under its new title and day.
pub fn note_chosen(sitting: Sitting) {
  note_opened(sitting)
  if not shelf.retitle(sitting) { warn_of_no_room() }
}

// Saves a chase that has just been played. The bookmark goes first, so it's never behind the shelf.
pub fn note_played(sitting: Sitting) {
  note_opened(sitting)
  shelve(sitting)
}

fn shelve(sitting: Sitting) {
  if not shelf.keep(sitting) { warn_of_no_room() }
}

fn warn_of_no_room() {
  // If the bookmark couldn't be saved either, its slot has said so.
  if not @bookmark.has_failed {
    toasts.show("The browser has no room to keep this chase once you leave it.", kind: :warning)
  }
}

// The chase that a reload resumes. It's none if the bookmark can't be played back.
pub fn last_chase(at_hand: Frozen<Solution>? = none) -> Sitting? {
  sitting = try @bookmark.value.resume(at_hand: at_hand)
  if is_ahead_of_shelf() { sitting } else { shelf.pick_up_or_begin(sitting) }
}

// Brings the shelf up to date with the bookmark, once the page has opened with `sitting`. It has to
// be done before another chase takes the bookmark's place.
pub fn shelve_bookmark(sitting: Sitting) {
  if not is_ahead_of_shelf() { return }
  shelve(@bookmark.value.resume(at_hand: sitting.chase.solution) else return)
}

// Whether the bookmark has play that the shelf lacks, as one from before there was a shelf does.
fn is_ahead_of_shelf() -> Bool {
  has_play = @bookmark.value.has_had_hint or not @bookmark.value.orders.is_empty()
  has_play and not shelf.has(@bookmark.value)
}
