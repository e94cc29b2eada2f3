// Names and titles that could turn text backward.
import test_tabs { BrowserTab, css }
import server/scenarios
import ../share/contest { Settings }
import ./account { joined, signed_in }
import ./main { play }
import ./scenes { accounts_named, let_pages_follow, party_in_lobby, seated, start_contest }
import ./hosting
import ./moves
import ./board

with scenarios, test_tabs

test "an override in a name or a title doesn't reach the screen" {
  play(() => {
    settings = Settings { title: "Friday\u{202e}", rounds: 1, pace: :brisk, has_reckoning: true }
    party = seated(accounts_named(["Ann", "Bo\u{202e}"]), settings)
    start_contest(party.ann(), party.code)
    party.all_shout([5, 7], [5, 21])
    tab = party.open_tab(party.ann())
    expect tab.texts(css(".turn h2")) == ["Bo takes this round's prize"]

    party.end_round()
    let_pages_follow()
    expect tab.texts(css(".result p")) == ["Friday · 1 round"]
    expect tab.texts(css(".forfeit"))
      == ["Round 1: Bo forfeits a prize (21 shouted, 7 opened in all)."]
  })
}

// A browser draws what's between U+2068 and U+2069 in the direction of its first letter.
test "a name isn't turned around, and a Hebrew one keeps its direction and gets its number" {
  play(() => {
    party = party_in_lobby(["Sam", "\u{202e}maS", "שרה", "שרה"])
    expect party.open_tab(party.players[0]).texts(css(".list p"))
      == ["Sam", "maS", "\u{2068}שרה\u{2069}", "\u{2068}שרה (2)\u{2069}"]
  })
}

test "the settings offer a title without its override, and can be saved" {
  play(() => {
    ann = joined("Ann")
    code =
      ann.send(Server.hosting.host(Settings { title: "\u{202e}Friday", rounds: 1, pace: :brisk }))
    tab = ann.open_tab("/contests/{code}")
    tab.click("Change settings")
    expect tab.value("Contest name") == "Friday"
    tab.type("Rounds", "2")
    tab.click("Save")
    expect ann.send(Server.board.show(code)).settings
      == Settings { title: "Friday", rounds: 2, pace: :brisk }
  })
}

test "the title that the settings offer doesn't undo a change from another tab" {
  title: Text = each("Friday", "\u{200e}")
  play(() => {
    ann = joined("Ann")
    code = ann.send(Server.hosting.host(Settings { title, rounds: 1, pace: :brisk }))
    (first, second) = (ann.open_tab("/contests/{code}"), ann.open_tab("/contests/{code}"))
    first.click("Change settings")
    expect first.value("Contest name") == title
    first.type("Rounds", "2")
    second.click("Change settings")
    second.type("Contest name", "Sunday")
    second.click("Save")
    let_pages_follow()
    expect first.value("Contest name") == "Sunday"
  })
}

// ## Any name or title, on every screen

// Unicode's controls of direction, the characters that end a paragraph and so any isolate in it,
// and a blank that counts as a letter.
const steering = "\u{61c}\u{200e}\u{200f}\u{202a}\u{202b}\u{202c}\u{202d}\u{202e}\u{2066}\u{2067}\u{2068}\u{2069}\u{1c}\u{1d}\u{1e}\u{85}\u{2029}\u{3164}"

// Hebrew, Arabic and Adlam letters, and an Arabic figure.
const right_to_left = "שרסع𞤀٣"

const ordinary = "x1 ()"

const typeable = steering + right_to_left + ordinary

type Typed = Int where 0 <= it < typeable.char_count()

// Whether the line has nothing that steers it, apart from isolates. Those have to hold all that
// runs from right to left, and none of the page's own words.
fn keeps_its_order(line: Str) -> Bool {
  var is_isolated = false
  for c in line.chars {
    if c is '\u{2066}' | '\u{2068}' and not is_isolated {
      is_isolated = true
    } else if c == '\u{2069}' and is_isolated {
      is_isolated = false
    } else if is_isolated {
      if not "{right_to_left}{ordinary}23".contains("{c}") { return false }
    } else if "{steering}{right_to_left}".contains("{c}") {
      return false
    }
  }

  not is_isolated
}

fn is_unsteered(text: Str) -> Bool { not text.chars.any(c => steering.contains("{c}")) }

// An avatar has no words around it, so there a letter of any direction is harmless.
fn expect_order_kept(tab: BrowserTab) {
  let_pages_follow()
  expect tab.texts(css(".avatar")).all(is_unsteered)
  for text in tab.texts(css("body *:not(.avatar):not(:has(.avatar))")) + [tab.title()] {
    expect keeps_its_order(text)
  }
}

// Three players have this name, and one of them is removed. It's the title too.
fn visit_every_screen(name: Str) {
  play(() => {
    settings = Settings { title: name, rounds: 1, pace: :brisk, has_reckoning: true }
    var party = seated(accounts_named([name, "Bo", name, name]), settings)
    removed = party.players.remove(3)
    party.remove(removed)
    (host, bo, namesake) = (party.players[0], party.bo(), party.players[2])
    tab = party.open_tab(host)
    expect_order_kept(tab)
    tab.click("Change settings")
    expect is_unsteered(tab.value("Contest name"))
    tab.click("Cancel")

    start_contest(host, party.code)
    party.all_shout([1, 1, 1], [21, 1, 21])
    party.inspect(bo, namesake)
    host.send(Server.moves.be_ready(party.code, 1))
    expect_order_kept(tab)
    expect tab.is_visible(css(".waiting")) and tab.is_visible(css(".findings"))

    for player in [bo, namesake] { player.send(Server.moves.be_ready(party.code, 1)) }
    _ = namesake.send(Server.hosting.rematch(party.code))
    expect_order_kept(tab)
    expect tab.is_visible(css(".forfeit"))
    tab.visit("/")
    expect_order_kept(tab)
    expect_order_kept(signed_in("admin").open_tab("/people"))
  })
}

test "no screen is turned around by a name or a title that has every such character" {
  visit_every_screen(each(typeable, "{steering}x", "{right_to_left}{steering}{right_to_left}"))
}

test "no screen is turned around by any name or title" (typed: List<Typed>) {
  characters = typeable.chars.list()
  visit_every_screen(typed[..min(typed.size, 20)].map(i => "{characters[i]}").join("") + "1")
}
