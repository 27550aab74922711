// Phrases that several screens use.

pub fn boxes(count: Int) -> Text { count.with_noun("box", "boxes") }
pub fn cores(count: Int) -> Text { count.with_noun("core", "cores") }

// Joins names as a sentence does, as in "A, B and C".
pub fn and_list(names: [Text]) -> Text {
  if names.size < 2 { return names.join("") }
  last = names.size - 1
  "{names[..last].join(", ")} and {names[last]}"
}

expect and_list(["A"]) == "A"
expect and_list(["A", "B", "C"]) == "A, B and C"

// Names the first few cores, and counts the rest.
pub fn some_cores(names: [Text]) -> Text {
  if names.size <= 4 { return and_list(names) }
  "{names[..3].join(", ")} and {(names.size - 3).with_commas()} others"
}

expect some_cores(["A", "B", "C", "D"]) == "A, B, C and D"
expect some_cores(["A", "B", "C", "D", "E"]) == "A, B, C and 2 others"
