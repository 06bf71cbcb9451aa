// The kept chases in the browser's storage. Each has its own key, so that neither a save in another
// tab nor damage to another's text can cost it anything. If the browser won't store one, it's held
// here and read back as if it had been, until another tab stores other play of it.
import json
import ./kept { Kept }
import ./setup { Setup }

pub const prefix = "reluctant-speaker.chase."

// A chase that the browser wouldn't store, and what it had stored of that chase at the time.
data Held { kept: Kept, stored: Kept? }

// By their keys.
var held = Map<Text, Held>()

pub fn key_of(setup: Setup) -> Text { prefix + setup.code() }

pub fn read(key: Str) -> Kept? {
  if @held.get(key) is some(held) and not is_overtaken(key) { held.kept } else { read_stored(key) }
}

// Reads a chase that this tab goes on with. If that's another tab's play, its own is let go, so
// that it can't come back when the other's is won or started over.
pub fn take_up(key: Str) -> Kept? {
  if is_overtaken(key) { _ = @held.swap_remove(key) }
  read(key)
}

// All that can be read, with the latest played first. They haven't been played back yet.
pub fn read_all() -> List<Kept> {
  keys = Set.of(Storage.keys(:local).filter(key => key.starts_with(prefix)) + @held.keys())
  var all = List<Kept>()
  for key in keys {
    if read(key) is some(kept) { all.push(kept) }
  }

  all.sorted_by(kept => kept.played).reversed()
}

// Whether only this tab has the latest of a chase.
pub fn is_held(key: Str) -> Bool { @held.has(key) }

// Returns false if the browser wouldn't store it.
pub fn write(key: Str, kept: Kept) -> Bool {
  is_stored = Storage.set(:local, key, json.encode(kept))
  if is_stored {
    _ = @held.swap_remove(key)
  } else {
    @held[key] = Held { kept, stored: read_stored(key) }
  }

  is_stored
}

// Like `write`, but a chase that's held stays held. It has pushed nothing out to make room for
// itself, so it has to wait until it's played.
pub fn amend(key: Str, kept: Kept) -> Bool {
  if edit @held.get(key) is some(held) {
    held.kept = kept
    return true
  }

  write(key, kept)
}

// A browser only refuses this if it allows no storage, and then there's nothing to remove.
pub fn remove(key: Str) {
  _ = Storage.set(:local, key, none)
  _ = @held.swap_remove(key)
}

// Whether another tab has stored other play of a chase, since this one failed to store its own.
fn is_overtaken(key: Str) -> Bool {
  then = (@held.get(key) else return false).stored
  now = read_stored(key) else return false
  not (then is some(before) and now.bookmark.has_same_play(before.bookmark))
}

// It's none for a text that can't be read, or that's under another chase's key.
fn read_stored(key: Str) -> Kept? {
  kept = try json.try_decode<Kept>(try Storage.get(:local, key))
  if key_of(try Setup.from_code(kept.bookmark.code)) == key { kept } else { none }
}
