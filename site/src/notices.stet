// What the page has to say about the last thing that the player asked for.
import ./rules/position { Move }

pub type Notice = refused(reason: Text) | hint(Move) | too_late | caught_up

pub var showing: Notice? = none

// This goes up with every notice, even one that's the same as the last.
pub var given = 0

// It takes the last one's place. With none, the page has nothing to say.
pub fn say(take notice: Notice?) {
  if notice is not none { @given += 1 }
  @showing = notice
}
