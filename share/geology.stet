// What a formation is made of, when it formed, and how it appears in a core.
import fields
import text_search

// A rock's `clues` are words that give it away in a formation's name.
pub table Rock | label: Str     | clues: Str {
  sandstone    | "Sandstone"    | "sandstone sand sands grit greensand arkose"
  mudstone     | "Mudstone"     | "mudstone shale shales clay siltstone marl"
  limestone    | "Limestone"    | "limestone dolomite dolostone oolite"
  chalk        | "Chalk"        | "chalk"
  conglomerate | "Conglomerate" | "conglomerate breccia gravel pebble"
  coal         | "Coal"         | "coal lignite"
  evaporite    | "Evaporite"    | "evaporite halite salt anhydrite gypsum potash"
  igneous      | "Igneous"      | "granite basalt dolerite gabbro sill lava volcanic tuff"
  metamorphic  | "Metamorphic"  | "gneiss schist slate quartzite marble"
  other        | "Other"        | ""
}

pub fn guess_rock(formation_name: Str) -> Rock {
  name = text_search.fold(formation_name)
  words = name.words().list()
  Rock.all.first_where(rock => rock.clues.words().list().any(clue => words.has(clue))) else :other
}

expect guess_rock("Kimmeridge CLAY Formation") == :mudstone
expect guess_rock("Sandgate Formation") == :other

// The youngest comes first, as it does down a borehole. The colors are those of the International
// Chronostratigraphic Chart.
pub table Period | label: Str      | color: Literal {
  quaternary     | "Quaternary"    | "#f9f97f"
  neogene        | "Neogene"       | "#ffe619"
  paleogene      | "Paleogene"     | "#fd9a52"
  cretaceous     | "Cretaceous"    | "#7fc64e"
  jurassic       | "Jurassic"      | "#34b2c9"
  triassic       | "Triassic"      | "#812b92"
  permian        | "Permian"       | "#f04028"
  carboniferous  | "Carboniferous" | "#67a599"
  devonian       | "Devonian"      | "#cb8c37"
  silurian       | "Silurian"      | "#b3e1b6"
  ordovician     | "Ordovician"    | "#009270"
  cambrian       | "Cambrian"      | "#7fa056"
  precambrian    | "Precambrian"   | "#f74370"
  undated        | "Undated"       | "transparent"
}

// `examples` is how many cores on the shelves pass through the formation.
pub data Layer { key id: Text, name: Text, rock: Rock, period: Period, examples: Int }

pub Layer is fields.Fields

// Of a core that's on the shelves, this says that it's the formation's only one.
pub fn Layer.has_one_example(self) -> Bool { @examples == 1 }
