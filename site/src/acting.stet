// A turn is decided all at once, and then acted out.
import ./arrival
import ./rules/chase { Outcome }

// How long the speaker waits to reply, so that the two halves of a turn can be told apart.
const reply_time = 550ms
const struggle_time = 1s
const hauling_time = 1.7s

// How far the acting has got.
pub type Scene = waiting | replying | seizing | hauling | seated | fled

pub var scene = resting_scene(arrival.first_sitting.chase.outcome())

table resting_scene(outcome: Outcome) -> Scene {
  :undecided => :waiting
  :caught    => :seated
  :escaped   => :fled
}

// `outcome` is the chase's, once the turn has been played.
pub action act_out_turn(outcome: Outcome) {
  restart if running

  if outcome == :caught {
    @scene = :seizing
    await sleep(struggle_time)
    @scene = :hauling
    await sleep(hauling_time)
  } else {
    @scene = :replying
    await sleep(reply_time)
  }

  @scene = resting_scene(outcome)
}

// Drops whatever was being acted out, and shows a chase that has this outcome at rest.
pub fn skip_to(outcome: Outcome) {
  act_out_turn.stop()
  @scene = resting_scene(outcome)
}
