// The orders that win some of the days' chases, for `send`. Each takes the fewest turns, unless it
// has a slip.

pub const february_25 = "Mace to BAD, Pike to PIT, Pike to LIT, Pike to LID, Pike to LED"

pub const february_26 =
  "Pike to BOY, Pike to BOG, Pike to FOG, Pike to FIG, Pike to FIR, Mace to DOG, Mace to FOG"

pub const february_27 =
  "Pike to BIG, Pike to RIG, Pike to RUG, Pike to HUG, Mace to RUM, Pike to HUM, Pike to HIM"

// Jan 20 draws this chase too. Some tests leave it after its first turn.
pub const february_28_first = "Mace to HOP"
pub const february_28_rest = "Pike to HAT, Pike to PAT, Pike to POT"
pub const february_28 = "{february_28_first}, {february_28_rest}"

pub const february_28_with_a_slip =
  "Mace to HOP, Pike to HAT, Pike to SAT, Pike to PAT, Pike to POT"

pub const march_1 = "Pike to PAT, Mace to BIN, Mace to PIN, Pike to MAT, Pike to MAN, Pike to MEN"
