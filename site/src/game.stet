// The chase that's being played. The views read these vars, and change them by the functions here.
// Each kind of play takes three steps: `catch_up`, a change to the sitting, and `save_and_show`.
import ./acting
import ./arrival
import ./honors { stars_for }
import ./notices { Notice, say }
import ./orders { move_to, read_order }
import ./patter { Mood, mood_with }
import ./progress
import ./results
import ./rules/exits { open_exits }
import ./rules/floor { Room }
import ./rules/position { Move, Usher }
import ./saving
import ./shelf
import ./sitting { Sitting }

pub var sitting = arrival.first_sitting

// This goes up whenever a chase is chosen, so that a view can start afresh.
pub var chases_chosen = 0

// The usher who goes, if both can reach the word that's chosen.
pub var selected = Usher.pike

// The move that the pointer or the focus is resting on.
pub var pointed: Move? = none

// What Start over has just wiped, for as long as Undo can bring it back.
var wiped: Sitting? = none

pub live can_undo = @wiped is not none or not @chase.turns.is_empty()
pub live plan = @sitting.plan
pub live chase = @sitting.chase
pub live can_move = acting.scene == :waiting

// Where everyone is drawn. The speaker's reply is held back until its moment.
pub live shown = match @chase.turns.last() {
  some(turn) if acting.scene == :replying => turn.halfway()
  else => @chase.position()
}

// While a move is pointed at, the map shows the exits that it would leave him.
pub live previewed = if @can_move { @pointed } else { none }
live supposed = if @previewed is some(move) { @shown.after(move) } else { @shown }

// The words next to the speaker's, and those of them that are safe for him.
pub live exits: List<Room> = @chase.floor().neighbors(@shown.speaker)

pub live safe_exits = if @supposed.is_caught() {
  List<Room>()
} else {
  open_exits(@chase.floor(), @supposed)
}

pub live mood: Mood = match acting.scene {
  :waiting | :replying => mood_with(open_exits(@chase.floor(), @shown).size)
  :seizing | :hauling => :frantic
  :seated => :resigned
  :fled => :smug
}

// Choosing a chase isn't playing it, so what's on the shelf only changes its title and its day.
pub fn begin(take next: Sitting) {
  @sitting = shelf.pick_up_or_begin(next)
  @chases_chosen += 1
  @selected = :pike
  saving.note_chosen(@sitting)
  show()
}

// The move that a click on a room would make now.
pub fn move_for(room: Room) -> Move? {
  if not @can_move { return none }
  move_to(@chase.floor(), @chase.position(), @selected, room)
}

pub fn point_at(move: Move?) { @pointed = move }

pub fn select(usher: Usher) {
  @selected = usher
  @pointed = none
  say(none)
}

pub fn send_to(word: Str) {
  if not @can_move { return }
  move = read_order(@chase.floor(), @chase.position(), @selected, word) catch refusal {
    say(:refused(refusal.explain(@chase.floor(), @chase.position(), word)))
    return
  }

  play(move)
}

// A typed word doesn't wait for his reply, unless that turn ended the chase.
pub fn send_typed(word: Str) {
  if acting.scene == :replying and @chase.outcome() == :undecided { show() }
  send_to(word)
}

pub fn play(move: Move) {
  if not @can_move or catch_up() or not @sitting.play(move) { return }
  @selected = move.usher
  if @chase.outcome() == :caught {
    progress.record_stars(@sitting.setup, stars_for(@chase, @sitting.has_had_hint))
  }

  // Saving a chase that's won takes it off the shelf, which may make room for its result.
  save_and_show()
  results.record(@sitting)
  acting.act_out_turn(@chase.outcome())
}

pub fn ask_for_hint() {
  if not @can_move or catch_up() { return }
  match @sitting.ask_for_hint() {
    some(move) => {
      // With the right usher selected, a click on the word makes this very move.
      @selected = move.usher
      save_and_show(notice: :hint(move))
    }
    none => say(:too_late)
  }
}

pub fn undo() {
  if catch_up() or not @can_undo { return }
  if @wiped is some(wiped) { @sitting = wiped } else { @sitting.rewind(@chase.turns.size - 1) }
  save_and_show()
}

pub fn go_back_to_last_chance() {
  if catch_up() { return }
  @sitting.rewind(@chase.last_chance())
  save_and_show()
}

pub fn start_over() {
  if catch_up() { return }
  before = @sitting
  @sitting.start_over()
  save_and_show(wiped: before)
}

// All play begins with this. If another tab has played the chase since this one did, it takes up
// what was left there and returns true, and the press that led here does no more.
fn catch_up() -> Bool {
  @sitting = shelf.played_elsewhere(@sitting) else return false
  show(notice: :caught_up)
  true
}

// All play ends with this.
fn save_and_show(take notice: Notice? = none, take wiped: Sitting? = none) {
  saving.note_played(@sitting)
  show(notice: notice, wiped: wiped)
}

// Shows the chase as it now stands. Nothing is left of the last press: its acting, its notice and
// what it wiped all give way to this one's.
fn show(take notice: Notice? = none, take wiped: Sitting? = none) {
  acting.skip_to(@chase.outcome())
  say(notice)
  @wiped = wiped
  @pointed = none
}
