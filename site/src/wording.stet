// Phrases that several screens use.

pub fn boxes(count: Int) -> Text { count.with_noun("box", "boxes") }
pub fn cores(count: Int) -> Text { count.with_noun("core", "cores") }

// Joins names as a sentence does, as in "A, B and C".
pub fn and_list(names: [Text]) -> Text {
  if names.size < 2 { return names.join("") }
  last = names.size - 1
  "{names[..last].join(", ")} and {names[last]}"
}

expect and_list(["A"]) == "A"
expect and_list(["A", "B", "C"]) == "A, B and C"
