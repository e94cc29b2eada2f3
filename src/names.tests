import unicode
import ../share/contest { Settings, max_players }
import ./game { Game, noon }
import ./home
import ./scenes { visible_part }
import ./state { State }

// The names on the home list, for a lobby in which accounts with these names sat down in order.
fn listed(own_names: [Text]) -> List<Text> {
  var db = State {}
  var lobby = Game("0", Settings { title: "Friday", rounds: 1, pace: :brisk }, noon)
  for i, name in own_names {
    db.names.put("{i}", name)
    lobby.join("{i}")
  }

  db.add_game("CODE", lobby)
  home.listing(db, "0", "CODE")?.players else panic("the host has a seat")
}

test "capitals and spacing don't make a name different" {
  (first, second) = each(
    ("Sam", "SAM"),
    ("Sam", "  Sam "),
    ("Sam", "Sam\u{a0}"),
    ("Sam Lee", "Sam   Lee"),
    ("Sam Lee", "Sam\tLee"),
    ("Оля", "ОЛЯ"),
    ("Strauß", "STRAUSS"),
    ("Ren\u{e9}", "Rene\u{301}"),
  )
  expect listed([first, second]) == [first, "{second} (2)"]
}

test "a character with nothing to show doesn't pass for a space, or for no space" {
  (first, second, shown) = each(
    ("Sam", "Sam\u{fffc}", "Sam  (2)"),
    ("Sam", "Sam\u{1}", "Sam  (2)"),
    ("Sam", "Sa\u{2028}m", "Sa m"),
    ("Sa m", "Sa\u{3164}m", "Sam"),
    ("Sam", "\u{7f}", "Player"),
  )
  expect listed([first, second]) == [first, shown]
}

test "other letters do, even if they look alike" {
  (first, second) =
    each(("Sam", "S\u{430}m"), ("Sam Lee", "SamLee"), ("Rene", "René"), ("ipek", "İpek"))
  expect listed([first, second]) == [first, second]
}

test "joined emoji, and letters that are kept from joining, are shown as they were typed" {
  name = each(
    "👨\u{200d}👩\u{200d}👧",
    "❤\u{fe0f}\u{200d}🔥",
    "1\u{fe0f}\u{20e3}",
    "🏴\u{e0067}\u{e0062}\u{e0077}\u{e006c}\u{e0073}\u{e007f}",
    "علی\u{200c}رضا",
  )
  shown = listed([name, name])
  expect shown[0].contains(name) and shown[1].contains("{name} (2)")
}

// So few that they often clash, with each other and with the numbers that are added.
const clashing: [Str] = [
  "Sam", "sam ", "Sam (2)", " SAM  (2)", "Sam (3)", "Sam (2) (2)", "Sam(2)", "Bo", " you",
  "You (2)",
]

type Pick = Int where 0 <= it < clashing.size

test "any table is named as a plain model of the rule names it" (host: Pick, guests: List<Pick>) {
  picks = [host] + guests[..min(guests.size, max_players - 1)]
  own_names = picks.map(pick => Text(clashing[pick]))
  var expected = List<Text>()
  for name in own_names {
    choices = [name] + List.filled_by(max_players, i => "{name} ({i + 2})")
    taken = expected + ["You"]
    free = choices.filter(choice => not taken.any(earlier => read_alike(earlier, choice)))
    expected.push(free[0])
  }

  expect listed(own_names) == expected
}

fn read_alike(a: Str, b: Str) -> Bool {
  a.lower_ascii().words().list() == b.lower_ascii().words().list()
}

fn every_ignorable() -> List<Char> {
  List.filled_by(0x11_0000, u32).filter_map(Char.of).filter(unicode.is_default_ignorable)
}

test "no default ignorable character, wherever it's put, makes a name differ or counts as one" {
  for c in every_ignorable() {
    // Five of them count as blank, so no account can have one of those as its whole name.
    alone = if "{c}".is_blank() { "{c}\u{200e}" } else { "{c}" }
    own_names: List<Text> = [
      "René Lee", "{c}René Lee", "Rene{c}\u{301} Lee", "René {c} Lee {c}", "Y{c}ou", alone,
      "{c} \u{a0}{alone}", "Player",
    ]

    expect listed(own_names).map(name => unicode.nfc(visible_part(name)).words().list().join(" "))
      == [
        "René Lee", "René Lee (2)", "René Lee (3)", "René Lee (4)", "You (2)", "Player",
        "Player (2)", "Player (3)",
      ]
  }
}

// There's no limit to how many a host can remove. Counting from 2 for each would run out of time.
test "twenty thousand namesakes are numbered" {
  expect numbered_and_isolated(List.filled(20_000, Text("Sam"))).last() == "Sam (20000)"
}
