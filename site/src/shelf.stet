// The chases that are under way: finding one again, and keeping one that has been chosen or played.
import ./bookmark { Bookmark, same_orders_are_same_turns }
import ./chase_store { amend, is_held, key_of, prefix, read, read_all, remove, take_up, write }
import ./kept { Kept, pushed_out, rivals_of }
import ./order_paper { is_named }
import ./setup { Setup, spare_turns }
import ./sitting { Sitting, setup_settles_the_terms }

// Whether what's kept for the bookmark's chase has its limit, its orders and its record of a hint.
pub fn has(bookmark: Bookmark) -> Bool {
  kept = read(prefix + bookmark.code) else return false
  kept.bookmark.has_same_play(bookmark)
}

// What's kept for the chase that has the sitting's setup, if that's under way.
pub fn find(sitting: Sitting) -> Sitting? { play_back_stored(read(key_of(sitting.setup)), sitting) }

// `stored` is what's under the key of the sitting's chase.
fn play_back_stored(stored: Kept?, sitting: Sitting) -> Sitting? {
  kept = try (try stored).play_back(sitting.setup.place, sitting.chase.solution)
  if kept.setup != sitting.setup { panic("it was read under its code") }
  kept
}

// The sitting's chase as another tab has left it under way, if that has other turns, another limit
// or another record of a hint. It has the sitting's own title and day.
pub fn played_elsewhere(sitting: Sitting) -> Sitting? {
  claim any take_up(key) returned stored {
    key == key_of(sitting.setup) and any play_back_stored(given, asked) returned found {
      given == stored
        and identical(asked, sitting)
        and (result is not none)
          == (found is some(kept)
            and (kept.chase.turns != sitting.chase.turns
              or kept.chase.limit != sitting.chase.limit
              or kept.has_had_hint != sitting.has_had_hint))
    }
  }

  claim if result is some(taken) { taken.title == sitting.title and taken.day == sitting.day }

  var kept = try play_back_stored(take_up(key_of(sitting.setup)), sitting)
  (theirs, ours) = (Bookmark.of(kept), Bookmark.of(sitting))
  usual_limit = sitting.chase.par() + spare_turns
  proof same_orders_are_same_turns(kept, theirs.orders, sitting, ours.orders)
  proof setup_settles_the_terms(kept, sitting)
  prove if sitting.dare is none { sitting.chase.limit == usual_limit }
  prove if kept.dare is none { kept.chase.limit == usual_limit }
  if theirs.has_same_play(ours, usual_limit: usual_limit) { return none }
  kept.take_title_of(sitting)
  kept
}

// The chase that has been chosen, as it was left, or else from its start. It has the title and the
// day that it was chosen by.
pub fn pick_up_or_begin(take chosen: Sitting) -> Sitting {
  chosen.start_over()
  var sitting = find(chosen) else return chosen
  sitting.take_title_of(chosen)
  sitting
}

// Gives what's kept for a chase the title and the day that it has just been chosen by. It returns
// false if the browser wouldn't store that.
pub fn retitle(sitting: Sitting) -> Bool {
  // Its turns, its hint and its place in the order of play stay as they were, and nothing is
  // removed.
  claim before write(written, retitled) {
    written == key_of(sitting.setup) and any take_up(asked) returned found {
      asked == written
        and found is some(kept)
        and retitled == Kept {
          ..kept,
          bookmark: Bookmark { ..kept.bookmark, title: sitting.title, day: sitting.day },
        }
    }
  }

  claim never uses Storage.set except [write]

  key = key_of(sitting.setup)
  kept = take_up(key) else return true
  retitled = Kept {
    ..kept,
    bookmark: Bookmark { ..kept.bookmark, title: sitting.title, day: sitting.day },
  }

  retitled == kept or amend(key, retitled)
}

// Records a chase that has just been played. It returns false if the browser wouldn't store it.
pub fn keep(sitting: Sitting) -> Bool {
  // It writes nothing but this chase, under its own key, and only removes another by the limit.
  claim before write(written, kept) {
    written == key_of(sitting.setup)
      and if Setup.from_code(kept.bookmark.code) returns _ { kept.bookmark.records(sitting) }
  }

  claim before remove(removed) {
    (removed == key_of(sitting.setup) and not sitting.is_under_way())
      or any pushed_out(_) returned dropped {
        any setup in dropped { removed == key_of(setup) }
      }
  }

  claim never uses Storage.set except [write, remove]

  key = key_of(sitting.setup)
  if not sitting.is_under_way() {
    remove(key)
    return true
  }

  // Only a count that was written by hand could be too high to add to.
  latest = read_all().first()?.played else 0
  played = latest.checked_add(1) else latest
  is_joining = find(sitting) is none or is_held(key)
  if not write(key, Kept { bookmark: Bookmark.of(sitting), played }) { return false }
  if is_joining and not is_named(sitting.setup) {
    for setup in pushed_out([sitting.setup] + rivals_of(sitting, read_all())) {
      remove(key_of(setup))
    }
  }

  true
}
