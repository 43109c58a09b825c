// The names of places and of carriers follow the same rules, so each test here tries both lists.
import calls { Edit }
import sim
import server/scenarios { TestClient }
import ../share/place { PlaceDetails }
import ./account { signed_in }
import ./carriers
import ./main { play }
import ./places
import ./helpers/lists { add_place, set_carrier_retired, set_place_retired }

type Kind = place | carrier

// Returns the new id.
fn Kind.add(self, moderator: TestClient, name: Str) -> Text {
  match self {
    :place => add_place(moderator, name)
    :carrier => moderator.send(Server.carriers.add(name))
  }
}

fn Kind.rename(self, moderator: TestClient, id: Str, old_name: Str, name: Str) {
  if self is :place {
    change = Edit.of(PlaceDetails { name: old_name }, PlaceDetails { name })
    _ = moderator.send(Server.places.update(id, change))
  } else {
    _ = moderator.send(Server.carriers.rename(id, Edit.of(old_name, name)))
  }
}

fn Kind.all_names(self, moderator: TestClient) -> List<Text> {
  match self {
    :place => moderator.send(Server.places.list()).map(it => Text(it.details.name))
    :carrier => moderator.send(Server.carriers.list()).map(it => Text(it.name))
  }
}

test "a name isn't listed again with other spaces, or with an invisible character" with scenarios {
  kind = each(Kind.all)
  play(() => {
    admin = signed_in("admin")
    (basin, summit) = (kind.add(admin, "Basin Wireless"), kind.add(admin, "Summit"))
    refusal = "That {kind.name} is already listed."
    for twin in [
      "Basin  Wireless",
      "Basin\u{A0}Wireless",
      "Basin\u{200B} Wireless",
      "basinwireless",
    ] {
      expect kind.add(admin, twin) fails e and e.message == refusal
      expect kind.rename(admin, summit, "Summit", twin) fails e and e.message == refusal
    }

    _ = kind.add(admin, "Basin Wireless 5G")
    kind.rename(admin, basin, "Basin Wireless", "BasinWireless")
    expect kind.all_names(admin) == ["Basin Wireless 5G", "BasinWireless", "Summit"]
  })
}

test "a retired name can't be given a twin" with scenarios {
  kind = each(Kind.all)
  play(() => {
    admin = signed_in("admin")
    (mill, summit) = (kind.add(admin, "Old Mill"), kind.add(admin, "Summit"))
    match kind {
      :place => set_place_retired(admin, mill, true)
      :carrier => set_carrier_retired(admin, mill, true)
    }

    refusal = "A retired {kind.name} has that name. You can restore it."
    expect kind.add(admin, "oldmill") fails e and e.message == refusal
    expect kind.rename(admin, summit, "Summit", "oldmill") fails e and e.message == refusal
  })
}

test "a name with nothing visible, or with a line break, is refused" with scenarios {
  kind = each(Kind.all)
  play(() => {
    admin = signed_in("admin")
    id = kind.add(admin, "North Ridge")
    for (name, refusal) in [
      ("\u{200B}", "Enter a name that can be seen."),
      ("North\nRidge", "Keep the name on one line."),
    ] {
      expect kind.add(admin, name) fails e and e.message == refusal
      expect kind.rename(admin, id, "North Ridge", name) fails e and e.message == refusal
    }

    expect kind.all_names(admin) == ["North Ridge"]
  })
}

// ## Comparing names

const line_breaks = "\n\u{B}\u{C}\r\u{85}\u{2028}\u{2029}"
const spaces = " \t\u{A0}\u{1680}\u{2000}\u{2003}\u{2007}\u{200A}\u{202F}\u{205F}\u{3000}"
const blanks = "\u{115F}\u{1160}\u{2800}\u{3164}\u{FFA0}\u{FFFC}\u{1D159}"
const joiners = "\u{AD}\u{34F}\u{180E}\u{200B}\u{200C}\u{200D}\u{2060}\u{2063}\u{FE0F}\u{FEFF}"
const controls = "\u{0}\u{1B}\u{7F}\u{9F}\u{61C}\u{200E}\u{202E}\u{2066}\u{FFF9}\u{E0041}"
const unseen: List<Char> = (line_breaks + spaces + blanks + joiners + controls).chars.list()

// Each row has the ways to write one letter. The last is Cyrillic.
const letters: List<List<Text>> = [
  ["a", "A"],
  ["e", "E"],
  ["é", "É", "e\u{301}", "E\u{301}"],
  ["σ", "ς", "Σ"],
  ["5"],
  ["-"],
  ["店"],
  ["\u{430}", "\u{410}"],
]

type Letter = Int where 0 <= it < 8

// Writes each letter in any of its ways, with unseen characters anywhere.
fn disguised(word: [Letter]) -> Text {
  var name = ""
  for character in word.map(letter => sim.one_of(letters[letter])).join("").chars {
    for _ in 0..Sim.below(3) { name.push_char(sim.one_of(unseen)) }
    name.push_char(character)
  }

  for _ in 0..Sim.below(3) { name.push_char(sim.one_of(unseen)) }
  name
}

test "two names are the same just when their visible letters are" (
  a: List<Letter>,
  b: List<Letter>,
) {
  expect key(disguised(a)) == key(disguised(a))
  expect (key(disguised(a)) == key(disguised(b))) == (a == b)
}

test "a name is readable just when it has a letter and no line break" (word: List<Letter>) {
  name = disguised(word)
  is_broken = line_breaks.chars.any(it => name.contains("{it}"))
  expect is_readable(name) == (not word.is_empty() and not is_broken)
}

test "each unseen character is ignored, and isn't a name by itself" {
  character = each(unseen)
  expect key("North{character}Ridge") == key("northridge") and not is_readable("{character}")
  expect is_readable("North{character}Ridge") == not line_breaks.contains("{character}")
}
