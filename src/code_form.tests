// The form on the home screen that finds a lobby by its code.
import test_tabs { css }
import server/scenarios
import ./account { joined }
import ./main { play }
import ./scenes { party_in_lobby }

with scenarios, test_tabs

test "a code can be typed carelessly, and a wrong one is explained" {
  play(() => {
    (party, tab) = (party_in_lobby(), joined("Di").open_tab("/"))
    tab.type("Contest code", "nope")
    tab.click("Find the lobby")
    expect tab.has_text(css("h1"), "No lobby has that code.")
    tab.click("Back to your contests")
    tab.type("Contest code", " {party.code.lower_ascii()} ")
    tab.click("Find the lobby")
    tab.click("Take a seat")
    tab.click("Give up my seat")
    expect tab.texts(css(".list p")) == ["Ann", "Bo", "Cy"]
  })
}

test "a code of only spaces or dots is asked for again" {
  typed = each(" ", ".", " .. ")
  play(() => {
    tab = joined("Di").open_tab("/")
    tab.type("Contest code", typed)
    tab.click("Find the lobby")
    expect tab.is_visible("Enter the code that your friend gave you.")
  })
}

test "a code with dots and slashes in it finds no lobby" {
  typed = each("./BCDFGHJ", "../BCDFGHJ", "BCDFGHJ/.", "BCDFGHJ/..", "BCDFGHJ.")
  play(() => {
    tab = joined("Di").open_tab("/")
    tab.type("Contest code", typed)
    tab.click("Find the lobby")
    expect tab.has_text(css("h1"), "No lobby has that code.")
  })
}

test "whatever two keys are typed as a code, the page says what's wrong with it" {
  // Most of these mean something in an address.
  keys = [" ", ".", "/", "\\", "?", "#", "%", "b", "é"]
  play(() => {
    tab = joined("Di").open_tab("/")
    for first in keys {
      for second in keys {
        tab.type("Contest code", "{first}{second}")
        tab.click("Find the lobby")
        if tab.is_visible("Enter the code that your friend gave you.") { continue }
        expect tab.has_text(css("h1"), "No lobby has that code.")
        tab.click("Back to your contests")
      }
    }
  })
}

const code_pieces: [Str] = [
  ".",
  "/",
  "./",
  "/..",
  "\\",
  ";",
  "?",
  "#",
  "%",
  "%2e",
  " ",
  "\u{0}",
  "\u{202e}",
  "🦪",
  "b",
]

type CodePiece = Int where 0 <= it < code_pieces.size

test "nothing but a lobby's code finds it, and the page explains anything else" (
  before: List<CodePiece>,
  after: List<CodePiece>,
) {
  (head, tail) = (spelled(before), spelled(after))
  play(() => {
    party = party_in_lobby()
    tab = party.bo().open_tab("/")
    tab.paste("Contest code", "{head}{party.code}{tail}")
    tab.click("Find the lobby")
    if head.is_blank() and tail.is_blank() {
      expect tab.texts(css("h1")) == ["Friday"]
    } else {
      expect tab.has_text(css("h1"), "No lobby has that code.")
    }
  })
}

fn spelled(pieces: [CodePiece]) -> Text {
  pieces[..min(pieces.size, 4)].map(piece => Text(code_pieces[piece])).join("")
}

test "a code that's too long to send finds no lobby" {
  play(() => {
    tab = joined("Di").open_tab("/")
    tab.paste("Contest code", "B".repeat(2_000_000))
    tab.click("Find the lobby")
    expect tab.has_text(css("h1"), "No lobby has that code.")
  })
}
