// Phrases that several screens use.

pub fn boxes(count: Int) -> Text { count.with_noun("box", "boxes") }
