// The days' captures, in the browser's storage. Each has a key that spells out all that it holds,
// so no save can replace a different one, even if two tabs make it at the same moment.
import json
import storage
import widgets/toasts
import ./almanac
import ./daily { capture_in }
import ./journal { Capture, Journal }
import ./sitting { Sitting }

const prefix = "reluctant-speaker.result."

var stored = read_all()
live other_tabs = storage.watch(prefix, on.outside_change: @stored = read_all())

// What the browser wouldn't store. This tab still counts it.
var unsaved = List<Capture>()

pub live journal = Journal.of(@stored + @unsaved)
pub live streak = @journal.streak(almanac.today)

pub live is_todays_caught =
  @journal.result_of(almanac.today, almanac.today)?.is_on_the_day else false

fn key_of(capture: Capture) -> Text {
  timing = if capture.earned.is_on_the_day { "on-the-day" } else { "late" }
  "{prefix}{capture.day}.{capture.earned.stars}.{capture.earned.turns}.{timing}"
}

pub proof fn no_two_captures_share_a_key(one: Capture, other: Capture) {
  claim if key_of(one) == key_of(other) { one == other }
}

// It leaves out a text that can't be read, or that doesn't match its key.
fn read_all() -> List<Capture> {
  var captures = List<Capture>()
  for key in Storage.keys(:local).filter(it => it.starts_with(prefix)) {
    capture = json.try_decode<Capture>(Storage.get(:local, key) else continue) else continue
    if key_of(capture) == key { captures.push(capture) }
  }

  captures
}

// Records the capturing move that has just been made, if it counts for a day.
pub fn record(sitting: Sitting) {
  // It saves only this sitting's capture, under that capture's own key, and removes nothing.
  claim before Storage.set(_, key, text) {
    any capture_in(judged, _) returned found {
      identical(judged, sitting)
        and found is some(capture)
        and key == key_of(capture)
        and text == json.encode(capture)
    }
  }

  capture = capture_in(sitting, almanac.look_again()) else return
  if Storage.set(:local, key_of(capture), json.encode(capture)) {
    @stored.push(capture)
  } else {
    @unsaved.push(capture)
    toasts.show(
      "The browser wouldn't store this result, so it will be lost when you leave the page.",
      kind: :warning,
      duration: 10s,
    )
  }
}
