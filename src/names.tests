// Which names are the same, in a form, in an import and in a library that was saved earlier.
import server/scenarios
import ./catalog { add_core, correct, details, shelved_names }
import ./library { proposed, spare_ash_for_coal }
import ./main { play }

with scenarios

test "a core can't be listed again under another spelling" {
  play(() => {
    (curator, _) = spare_ash_for_coal()
    refusal = "There's already a core called Ash 1."
    for name in ["Ash-1", "ash1", "Ash 1.", "A\u{200b}sh 1"] {
      expect add_core(curator, name, 10, "Chalk,Coal") fails e and e.message == refusal
    }

    expect correct(curator, "Birch 2", details("Ash-1", 5, "Chalk")) fails e
      and e.message == refusal
    expect proposed(curator) == ["Ash 1 is the last Coal"]
  })
}

test "a space or punctuation between two digits keeps them apart" {
  play(() => {
    (curator, _) = spare_ash_for_coal()
    for name in ["Ash 11", "Ash 1-1", "Ash 01"] { _ = add_core(curator, name, 1, "Chalk") }
    expect add_core(curator, "Ash 1/1", 1, "Chalk") fails e
      and e.message == "There's already a core called Ash 1-1."
  })
}

test "a new core's name needs a letter or a digit, and a formation's something visible" {
  play(() => {
    (curator, _) = spare_ash_for_coal()
    expect add_core(curator, "--", 1, "Chalk") fails e
      and e.message == "A core's name needs a letter or a digit."
    expect correct(curator, "Birch 2", details("--", 5, "Chalk")) fails e
      and e.message == "A core's name needs a letter or a digit."
    expect add_core(curator, "Cedar 3", 1, "Chalk,\u{200b} \u{2060}") fails e
      and e.message == "A formation's name needs something visible."
  })
}

test "an invisible character doesn't make a new formation" {
  play(() => {
    (curator, _) = spare_ash_for_coal()
    _ = add_core(curator, "Cedar 3", 1, "C\u{200b}oal")
    expect curator.send(Server.catalog.formation_names()) == ["Chalk", "Coal"]
    expect proposed(curator) == ["Ash 1 frees 10"]
  })
}

test "an import can't list one core twice" {
  play(() => {
    (curator, _) = spare_ash_for_coal()
    text = "Name,Boxes,Formations\nSt Marys 3,1,Coal\nSt. Mary's 3,1,Coal"
    expect curator.send(Server.catalog.import_cores(text)) fails e
      and e.message == "Nothing was imported. Line 3: There's already a core called St Marys 3."
    expect shelved_names(curator) == ["Ash 1", "Birch 2"]
  })
}
