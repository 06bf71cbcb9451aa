// The chases that are under way. Each has its own key in the browser's storage, so that neither a
// save in another tab nor damage to another's text can cost it anything.
import json
import ./bookmark { Bookmark }
import ./kept { Kept }
import ./setup { Setup }
import ./sitting { Sitting }

pub const prefix = "reluctant-speaker.chase."

// What the browser wouldn't store, by its key. This tab can still pick it up.
var unsaved = Map<Text, Text>()

fn key_of(setup: Setup) -> Text { prefix + setup.code() }

// It's none for a text that can't be read, or that's under another chase's key.
fn read(key: Str) -> Kept? {
  kept = try json.try_decode<Kept>(try (@unsaved.get(key) else Storage.get(:local, key)))
  if key_of(try Setup.from_code(kept.bookmark.code)) == key { kept } else { none }
}

// Returns false if the browser wouldn't store it.
fn write(key: Str, kept: Kept) -> Bool {
  text = json.encode(kept)
  is_stored = Storage.set(:local, key, text)
  if is_stored { _ = @unsaved.swap_remove(key) } else { @unsaved[key] = text }
  is_stored
}

// A browser only refuses this if it allows no storage, and then there's nothing to remove.
fn remove(key: Str) {
  _ = Storage.set(:local, key, none)
  _ = @unsaved.swap_remove(key)
}

// All that can be read, with the latest played first. They haven't been played back yet.
pub fn read_all() -> List<Kept> {
  keys = Set.of(Storage.keys(:local).filter(key => key.starts_with(prefix)) + @unsaved.keys())
  var all = List<Kept>()
  for key in keys {
    if read(key) is some(kept) { all.push(kept) }
  }

  all.sorted_by(kept => kept.played).reversed()
}

// Whether what's kept for the bookmark's chase has its orders and its record of a hint.
pub fn has(bookmark: Bookmark) -> Bool {
  kept = read(prefix + bookmark.code) else return false
  Bookmark { ..kept.bookmark, title: bookmark.title } == bookmark
}

// What's kept for the chase that has the sitting's setup, if that's under way.
pub fn find(sitting: Sitting) -> Sitting? {
  (try read(key_of(sitting.setup))).pick_up(sitting.setup.place, sitting.chase.solution)
}

// The chase that has been chosen, as it was left, or else from its start. It has the title that it
// was chosen by.
pub fn pick_up(take chosen: Sitting) -> Sitting {
  chosen.start_over()
  var sitting = find(chosen) else return chosen
  sitting.switch_to(chosen)
  sitting
}

// Records a chase that has just been played. It returns false if the browser wouldn't store it.
pub fn keep(sitting: Sitting) -> Bool {
  if not sitting.is_under_way() {
    remove(key_of(sitting.setup))
    return true
  }

  // Only a count that was written by hand could be too high to add to.
  latest = read_all().first()?.played else 0
  played = latest.checked_add(1) else latest
  write(key_of(sitting.setup), Kept { bookmark: Bookmark.of(sitting), played })
}
