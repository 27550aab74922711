// The values that people type in. A form shows the message that follows each `where`.

pub type CoreName = Text
  where not it.is_blank() and it.char_count() <= 60, "Enter a core name of up to 60 characters."

pub type Locality = Text where it.char_count() <= 120, "Keep the locality to 120 characters."
pub type Notes = Text where it.char_count() <= 2_000, "Keep the notes to 2,000 characters."
pub type BoxCount = Int where 1 <= it <= 100_000, "Enter a number of boxes from 1 to 100,000."
