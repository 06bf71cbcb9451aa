// What's under way, for the dialogs that mark it.
import storage
import /site/src/chase_store { prefix, read_all }
import /site/src/kept { play_back_all }
import /site/src/palace { Place }
import /site/src/rules/solver { Solution }

// It follows the play in other tabs. This tab can't play while a dialog is open.
pub helper watch_shelf(places: [Place], at_hand: Frozen<Solution>) {
  var shelved = read_all()
  live other_tabs = storage.watch(prefix, on.outside_change: @shelved = read_all())

  // In each place, the latest played comes first.
  pub live under_way = play_back_all(@shelved, places, at_hand)
}
