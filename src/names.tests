// Which names are the same, in a form, in an import and in a library that was saved earlier.
import calls { Edit }
import server/scenarios { TestClient }
import ../share/values
import ../share/votes { Tally }
import ./account { recovered, signed_in }
import ./catalog { add_core, correct, details, remove_core, shelved_names }
import ./formations { rename_formation }
import ./imports { import_of, import_rows }
import ./library { proposed, row_of, spare_ash_for_coal }
import ./main { play, play_on }

with scenarios

test "a core can't be listed again under another spelling" {
  play(() => {
    (curator, _) = spare_ash_for_coal()
    refusal = "There's already a core called Ash 1."
    for name in ["Ash-1", "ash1", "Ash 1.", "A\u{200b}sh 1"] {
      expect add_core(curator, name, 10, "Chalk,Coal") fails e and e.message == refusal
    }

    expect correct(curator, "Birch 2", details("Ash-1", 5, "Chalk")) fails e
      and e.message == refusal
    expect proposed(curator) == ["Ash 1 is the last Coal"]
  })
}

test "a space or punctuation between two digits keeps them apart" {
  play(() => {
    (curator, _) = spare_ash_for_coal()
    for name in ["Ash 11", "Ash 1-1", "Ash 01"] { _ = add_core(curator, name, 1, "Chalk") }
    expect add_core(curator, "Ash 1/1", 1, "Chalk") fails e
      and e.message == "There's already a core called Ash 1-1."
  })
}

test "a new core's name needs a letter or a digit, and a formation's something visible" {
  play(() => {
    (curator, _) = spare_ash_for_coal()
    expect add_core(curator, "--", 1, "Chalk") fails e
      and e.message == "A core's name needs a letter or a digit."
    expect correct(curator, "Birch 2", details("--", 5, "Chalk")) fails e
      and e.message == "A core's name needs a letter or a digit."
    expect add_core(curator, "Cedar 3", 1, "Chalk,\u{200b} \u{2060}") fails e
      and e.message == "A formation's name needs something visible."
  })
}

test "a formation can't be renamed to nothing visible, or to another with something invisible" {
  play(() => {
    (curator, _) = spare_ash_for_coal()
    expect rename_formation(curator, "Coal", "\u{200b}") fails e
      and e.message == "A formation's name needs something visible."
    expect rename_formation(curator, "Coal", "Cha\u{200b}lk") fails e
      and e.message == "There's already a formation called Chalk."
  })
}

test "an invisible character doesn't make a new formation" {
  play(() => {
    (curator, _) = spare_ash_for_coal()
    _ = add_core(curator, "Cedar 3", 1, "C\u{200b}oal")
    expect curator.send(Server.catalog.formation_names()) == ["Chalk", "Coal"]
    expect proposed(curator) == ["Ash 1 frees 10"]
  })
}

test "an import can't list one core twice" {
  play(() => {
    (curator, _) = spare_ash_for_coal()
    rows = "St Marys 3,1,Coal\nSt. Mary's 3,1,Coal"
    expect import_rows(curator, rows) fails e
      and e.message == "Nothing was imported. Line 3: There's already a core called St Marys 3."
    expect shelved_names(curator) == ["Ash 1", "Birch 2"]
  })
}

// ## A library that was saved before these rules

const old_library = embed "../test/old_library/"

// The release before these rules saved that library, with all that `spare_ash_for_coal` does and:
// - Ash-1, with 10 boxes through Chalk and Coal.
// - "--", with 1 box through `odd_salt`, Salt and a formation whose name is just U+200B.
// - Cedar 3, with 1 box through `odd_salt`. Ann would keep both this and "--".
// The scene is given the curator.
pub fn play_on_old_library(scene: fn(TestClient)) {
  play_on(old_library, () => scene(recovered("curator")))
}

pub const odd_salt = "S\u{200b}alt"

test "cores whose saved names now match still open, and can be corrected or removed" {
  play_on_old_library(curator => {
    expect shelved_names(curator).sorted() == ["--", "Ash 1", "Ash-1", "Birch 2", "Cedar 3"]
    correct(curator, "Ash 1", details("Ash 1", 12, "Chalk,Coal"))
    expect row_of(curator, "Ash 1").tally == Tally { release: 2 }
    expect proposed(curator) == ["Ash 1 frees 12"]

    expect add_core(curator, "ash1", 1, "Chalk") fails e
      and e.message == "There's already a core called Ash 1."
    expect correct(curator, "Ash-1", details("ash 1", 10, "Chalk,Coal")) fails e
      and e.message == "There's already a core called Ash 1."
    correct(curator, "Ash-1", details("ASH-1", 10, "Chalk,Coal"))

    remove_core(curator, "ASH-1")
    expect proposed(curator) == ["Ash 1 is the last Coal"]
  })
}

test "a correction leaves a core with its own formations, though their saved names now match" {
  play_on_old_library(curator => {
    (dashes, cedar) = (row_of(curator, "--"), row_of(curator, "Cedar 3"))
    correct(curator, "--", details("--", 2, "{odd_salt},Salt,\u{200b}"))
    correct(curator, "Cedar 3", details("Cedar 3", 2, odd_salt))
    expect row_of(curator, "--").layers == dashes.layers and dashes.layers.size == 3
    expect row_of(curator, "Cedar 3").layers == cedar.layers

    salt = copy curator.send(Server.formations.list()).filter(it => it.about.name == odd_salt)[0]
    dated = formations.Description { ..salt.about, period: :permian }
    expect curator.send(Server.formations.describe(salt.id, Edit.of(salt.about, dated))) == dated

    _ = add_core(curator, "Dale 4", 1, "SALT")
    expect row_of(curator, "Dale 4").layers.map(it => it.name) == ["Salt"]
  })
}

// ## Any two names, however they come in

type Kind = letter | digit | space | punctuation | invisible

table Piece  | text: Str  | kind: Kind   | read_as: Str {
  small_e    | "e"        | :letter      | "e"
  capital_e  | "E"        | :letter      | "e"
  accented   | "É"        | :letter      | "é"
  combined   | "e\u{301}" | :letter      | "é"
  ka         | "क"        | :letter      | "क"
  ki         | "कि"       | :letter      | "कि"
  one        | "1"        | :digit       | "1"
  arabic_two | "٢"        | :digit       | "٢"
  space      | " "        | :space       | " "
  hard_space | "\u{a0}"   | :space       | " "
  dash       | "-"        | :punctuation | "-"
  apostrophe | "’"        | :punctuation | "’"
  plus       | "+"        | :punctuation | "+"
  zero_width | "\u{200b}" | :invisible   | ""
  order_mark | "\u{feff}" | :invisible   | ""
  filler     | "\u{3164}" | :invisible   | ""
  braille    | "\u{2800}" | :invisible   | ""
  delete     | "\u{7f}"   | :invisible   | ""
}

// These two are written from NOTES.md, and mustn't call the code's keys.
fn as_core_name(pieces: [Piece]) -> List<Text> {
  shown = pieces.filter(piece => piece.kind is not :invisible)
  places = List.filled_by(shown.size, at => at).filter(at => shown[at].kind is :letter | :digit)
  var parts = List<Text>()
  for i, at in places {
    follows_digit = i > 0 and shown[places[i - 1]].kind is :digit
    if follows_digit and shown[at].kind is :digit and places[i - 1] < at - 1 { parts.push("apart") }
    parts.push(shown[at].read_as)
  }

  parts
}

fn as_formation_name(pieces: [Piece]) -> List<Text> {
  pieces.map(piece => Text(piece.read_as)).join("").words().list().map(word => Text(word))
}

// Returns whether the core was accepted.
fn tries_listing(curator: TestClient, name: Str, formation: Str, imports: Bool) -> Bool {
  if imports {
    importing = import_of("{name},1,{formation}")
    return curator.post_call(importing).status() == 200
  }

  if values.CoreName.of(name) is none or values.FormationName.of(formation) is none { return false }
  curator.post_call(Server.catalog.add(details(name, 1, formation))).status() == 200
}

// Each name is the same ends around another middle, so that many of them nearly match.
type Pieces = List<Piece> where it.size <= 2
type Middles = List<(Pieces, Bool)> where 6 <= it.size <= 12

test "a core or a formation is new just if its name reads differently" (
  ends: (Piece, Piece),
  middles: Middles,
) {
  set_time_limit(5m)
  play(() => {
    curator = signed_in("curator")
    var cores = Set<List<Text>>(), formations = Set<List<Text>>()
    for i, (middle, imports) in middles {
      pieces = [ends.0] + middle + [ends.1]
      name = pieces.map(piece => Text(piece.text)).join("")
      (core, formation) = (as_core_name(pieces), as_formation_name(pieces))
      is_new = not core.is_empty() and not cores.has(core)
      expect tries_listing(curator, name, "Chalk", imports) == is_new
      if is_new {
        cores.add(core)
        formations.add(["chalk"])
      }

      // In an import, a new formation needs a letter or a digit, as a core does.
      may_be_new = if imports { not core.is_empty() } else { not formation.is_empty() }
      is_accepted = may_be_new or formations.has(formation)
      expect tries_listing(curator, "Core {i}", name, imports) == is_accepted
      if is_accepted { formations.add(formation) }
      expect curator.send(Server.catalog.formation_names()).size == formations.size
    }
  })
}
