// Votes, and their totals.
import fields

pub type Choice = keep | release

pub data Tally { keep: Size = 0, release: Size = 0 }

pub Tally is fields.Fields

// A core has a release majority if this is above zero.
pub fn Tally.margin(self) -> Int {
  claim @keep + result == @release

  @release - @keep
}
