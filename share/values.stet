// The values that people type in. A form shows the message that follows each `where`.
import unicode

pub type CoreName = Text where is_name(it, 60), "Enter a core name of up to 60 characters."

pub type Locality = Text where it.char_count() <= 120, "Keep the locality to 120 characters."
pub type Notes = Text where it.char_count() <= 2_000, "Keep the notes to 2,000 characters."
pub type BoxCount = Int where 1 <= it <= 100_000, "Enter a number of boxes from 1 to 100,000."

pub type Target = Int where 0 <= it <= 10_000_000, "Enter a number of boxes from 0 to 10,000,000."

pub type RemarkText = Text
  where not it.is_blank() and it.char_count() <= 1_000, "Write a remark of up to 1,000 characters."

pub type FormationName = Text
  where is_name(it, 80), "Enter a formation name of up to 80 characters."

pub type FormationNames = List<FormationName>
  where 1 <= it.size <= 100, "Name from 1 to 100 formations that the core passes through."

// A core as the curator describes it. Its formations run from the top down.
pub data CoreDetails {
  name: CoreName,
  locality: Locality = "",
  boxes: BoxCount,
  formations: FormationNames,
  notes: Notes = "",
}

fn is_name(text: Str, max_length: Int) -> Bool {
  not unicode.trim(text).is_empty() and text.char_count() <= max_length
}

// Drops the spaces around a name, and leaves one between its words. `words` would take a byte order
// mark for a space, though it's invisible.
pub fn tidy(name: Str) -> Text { unicode.words(name.replace("\u{feff}", "")).join(" ") }

// Two spellings are the same name if they have the same key. Cores go by `core_key`.
pub fn name_key(name: Str) -> Text {
  var visible = ""
  for c in name.chars {
    if not is_invisible(c) { visible.push_char(c) }
  }

  unicode.name_key(tidy(visible))
}

expect name_key(" Oxford\u{a0} CL\u{ad}AY") == name_key("Oxford Clay")

fn is_invisible(c: Char) -> Bool {
  if c.is_space() { return false }
  is_blank_braille = c == '\u{2800}'
  unicode.is_default_ignorable(c) or unicode.category(c) is :control | :format or is_blank_braille
}

type CharKind = letter | digit | other

// A name's letters and digits, with a space wherever anything else stood between two digits.
pub fn core_key(name: Str) -> Text {
  var key = "", previous = CharKind.other, last_kept = CharKind.other
  for c in name_key(name).chars {
    kind = kind_of(c, previous)
    if kind is :digit and last_kept is :digit and previous is :other { key.push(' ') }
    if kind is not :other {
      key.push_char(c)
      last_kept = kind
    }

    previous = kind
  }

  key
}

expect core_key("St. Mary's 3/1-a") == "stmarys3 1a"
expect core_key("Ash 1½") != core_key("Ash 1")
expect core_key("-\u{301}") == ""

// An accent or a vowel sign is part of the letter that it follows.
fn kind_of(c: Char, previous: CharKind) -> CharKind {
  if unicode.is_letter(c) or (previous is :letter and unicode.mark_category(c) is not none) {
    return :letter
  }

  match unicode.category(c) {
    :decimal_number | :letter_number | :other_number => :digit
    else => :other
  }
}

// Which of the known formations a typed name stands for, if any. In a library that was saved when
// invisible characters counted, several may match it, and then each answers to its own spelling.
pub fn formation_meant(typed: Str, known: [Text]) -> Text? {
  if known.has(typed) { return Text(typed) }
  key = name_key(typed)
  known.filter(name => name_key(name) == key).min()
}

// Whether votes on a core still stand once it has this name and these formations, in any order.
pub fn is_same_core(old_name: Str, old_formations: [Text], name: Str, formations: [Text]) -> Bool {
  core_key(old_name) == core_key(name)
    and old_formations.all(formation => formations.has(formation))
    and formations.all(formation => old_formations.has(formation))
}
