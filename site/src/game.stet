// The chase that's being played. The views read these vars, and change them by the functions here.
import ./arrival
import ./honors { stars_for }
import ./orders { move_to, read_order }
import ./patter { Mood, mood_with }
import ./progress
import ./results
import ./rules/chase { Outcome }
import ./rules/exits { open_exits }
import ./rules/floor { Room }
import ./rules/position { Move, Usher }
import ./saving
import ./shelf
import ./sitting { Sitting }

// How long the speaker waits to reply, so that the two halves of a turn can be told apart.
const reply_time = 550ms
const struggle_time = 1s
const hauling_time = 1.7s

// A turn is decided all at once, and then acted out. This is how far the acting has got.
pub type Scene = waiting | replying | seizing | hauling | seated | fled

// What the page has to say about the last thing that the player asked for.
pub type Notice = refused(reason: Text) | hint(Move) | too_late | caught_up

pub var sitting = arrival.first_sitting
pub var scene = resting_scene(@sitting.chase.outcome())

// This goes up whenever a chase is chosen, so that a view can start afresh.
pub var chases_chosen = 0

// The usher who goes, if both can reach the word that's chosen.
pub var selected = Usher.pike

// The move that the pointer or the focus is resting on.
pub var pointed: Move? = none

pub var notice: Notice? = none

// This goes up with every notice, even one that's the same as the last.
pub var notices_given = 0

// What Start over has just wiped, for as long as Undo can bring it back.
var wiped: Sitting? = none

pub live can_undo = @wiped is not none or not @chase.turns.is_empty()
pub live plan = @sitting.plan
pub live chase = @sitting.chase
pub live can_move = @scene == :waiting

// Where everyone is drawn. The speaker's reply is held back until its moment.
pub live shown = match @chase.turns.last() {
  some(turn) if @scene == :replying => turn.halfway()
  else => @chase.position()
}

// While a move is pointed at, the map shows the exits that it would leave him.
pub live previewed = if @can_move { @pointed } else { none }
live supposed = if @previewed is some(move) { @shown.after(move) } else { @shown }

// The words next to the speaker's, and those of them that are safe for him.
pub live exits: List<Room> = @chase.floor().neighbors(@shown.speaker)

pub live safe_exits = if @supposed.is_caught() {
  List<Room>()
} else {
  open_exits(@chase.floor(), @supposed)
}

pub live mood: Mood = match @scene {
  :waiting | :replying => mood_with(open_exits(@chase.floor(), @shown).size)
  :seizing | :hauling => :frantic
  :seated => :resigned
  :fled => :smug
}

// Choosing a chase isn't playing it, so what's on the shelf only changes its title and its day.
pub fn begin(take next: Sitting) {
  @sitting = shelf.pick_up_or_begin(next)
  saving.note_chosen(@sitting)
  @wiped = none
  @chases_chosen += 1
  @selected = :pike
  come_to_rest()
}

// The move that a click on a room would make now.
pub fn move_for(room: Room) -> Move? {
  if not @can_move { return none }
  move_to(@chase.floor(), @chase.position(), @selected, room)
}

pub fn point_at(move: Move?) { @pointed = move }

pub fn select(usher: Usher) {
  @selected = usher
  @pointed = none
  @notice = none
}

fn say(take notice: Notice) {
  @notice = notice
  @notices_given += 1
}

pub fn send_to(word: Str) {
  if not @can_move { return }
  move = read_order(@chase.floor(), @chase.position(), @selected, word) catch refusal {
    say(:refused(refusal.explain(@chase.floor(), @chase.position(), word)))
    return
  }

  play(move)
}

// A typed word doesn't wait for his reply, unless that turn ended the chase.
pub fn send_typed(word: Str) {
  if @scene == :replying and @chase.outcome() == :undecided { come_to_rest() }
  send_to(word)
}

pub fn play(move: Move) {
  if not @can_move or catch_up() or not @sitting.play(move) { return }
  select(move.usher)
  if @chase.outcome() == :caught {
    progress.record_stars(@sitting.setup, stars_for(@chase, @sitting.has_had_hint))
  }

  // Saving a chase that's won takes it off the shelf, which may make room for its result.
  save()
  results.record(@sitting)
  act_out_turn()
}

table resting_scene(outcome: Outcome) -> Scene {
  :undecided => :waiting
  :caught    => :seated
  :escaped   => :fled
}

action act_out_turn() {
  restart if running

  if @chase.outcome() == :caught {
    @scene = :seizing
    await sleep(struggle_time)
    @scene = :hauling
    await sleep(hauling_time)
  } else {
    @scene = :replying
    await sleep(reply_time)
  }

  @scene = resting_scene(@chase.outcome())
}

pub fn ask_for_hint() {
  if not @can_move or catch_up() { return }
  match @sitting.ask_for_hint() {
    some(move) => {
      save()

      // With the right usher selected, a click on the word makes this very move.
      select(move.usher)
      say(:hint(move))
    }
    none => say(:too_late)
  }
}

// All play begins with this. If another tab has played the chase since this one did, it takes up
// what was left there and returns true, and the press that led here does no more.
fn catch_up() -> Bool {
  @sitting = shelf.played_elsewhere(@sitting) else return false
  @wiped = none
  come_to_rest()
  say(:caught_up)
  true
}

// All play is saved, and ends the chance to take back Start over.
fn save() {
  saving.note_played(@sitting)
  @wiped = none
}

// Saves a chase that has been rewound or brought back.
fn settle() {
  save()
  come_to_rest()
}

// Cuts short what was being acted out or said.
fn come_to_rest() {
  act_out_turn.stop()
  @scene = resting_scene(@chase.outcome())
  @pointed = none
  @notice = none
}

// Takes back every turn but the first `kept`.
fn rewind(kept: Size) {
  @sitting.rewind(kept)
  settle()
}

pub fn undo() {
  if catch_up() { return }
  if @wiped is some(wiped) {
    @sitting = wiped
    settle()
  } else if not @chase.turns.is_empty() {
    rewind(@chase.turns.size - 1)
  }
}

pub fn go_back_to_last_chance() {
  if catch_up() { return }
  rewind(@chase.last_chance())
}

pub fn start_over() {
  if catch_up() { return }
  before = @sitting
  @sitting.start_over()
  settle()
  @wiped = before
}
