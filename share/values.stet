// The values that people type in. A form shows the message that follows each `where`.
import unicode

pub type CoreName = Text where is_name(it, 60), "Enter a core name of up to 60 characters."

pub type Locality = Text where it.char_count() <= 120, "Keep the locality to 120 characters."
pub type Notes = Text where it.char_count() <= 2_000, "Keep the notes to 2,000 characters."
pub type BoxCount = Int where 1 <= it <= 100_000, "Enter a number of boxes from 1 to 100,000."

pub type Target = Int where 0 <= it <= 10_000_000, "Enter a number of boxes from 0 to 10,000,000."

pub type RemarkText = Text
  where not it.is_blank() and it.char_count() <= 1_000, "Write a remark of up to 1,000 characters."

pub type FormationName = Text
  where is_name(it, 80), "Enter a formation name of up to 80 characters."

pub type FormationNames = List<FormationName>
  where 1 <= it.size <= 100, "Name from 1 to 100 formations that the core passes through."

// A core as the curator describes it. Its formations run from the top down.
pub data CoreDetails {
  name: CoreName,
  locality: Locality = "",
  boxes: BoxCount,
  formations: FormationNames,
  notes: Notes = "",
}

fn is_name(text: Str, max_length: Int) -> Bool {
  not unicode.trim(text).is_empty() and text.char_count() <= max_length
}

// Drops the spaces around a name, and leaves one between its words.
pub fn tidy(name: Str) -> Text { unicode.words(name).join(" ") }

// Two spellings are the same name if they have the same key.
pub fn name_key(name: Str) -> Text { unicode.name_key(tidy(name)) }

expect name_key(" Oxford\u{a0} CLAY") == name_key("Oxford Clay")
