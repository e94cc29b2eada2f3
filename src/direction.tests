// Names and titles that could turn text backward.
import test_tabs { css }
import server/scenarios
import ../share/contest { Settings }
import ./account { joined }
import ./main { play }
import ./scenes { Party, let_pages_follow, party_of, start_contest }
import ./hosting
import ./lobby
import ./moves

with scenarios, test_tabs

test "an override in a name or a title doesn't reach the screen" {
  play(() => {
    (ann, bo) = (joined("Ann"), joined("Bo", shown_as: "Bo\u{202e}"))
    settings = Settings { title: "Friday\u{202e}", rounds: 1, pace: :brisk, has_reckoning: true }
    party = Party { code: ann.send(Server.hosting.host(settings)), ann, bo, cy: bo }
    bo.send(Server.lobby.join(party.code))
    start_contest(ann, party.code)
    party.draw_and_shout(ann, 5, 5)
    party.draw_and_shout(bo, 7, 21)
    tab = party.open_tab(ann)
    expect tab.texts(css(".turn h2")) == ["Bo takes this round's prize"]

    for player in [ann, bo] { player.send(Server.moves.be_ready(party.code, 1)) }
    let_pages_follow()
    expect tab.texts(css(".result p")) == ["Friday · 1 round"]
    expect tab.texts(css(".forfeit"))
      == ["Round 1: Bo forfeits a prize (21 shouted, 7 opened in all)."]
  })
}

// A browser draws what's between U+2068 and U+2069 in the direction of its first letter.
test "a name isn't turned around, and a Hebrew one keeps its direction and gets its number" {
  play(() => {
    party = party_of(["Sam", "\u{202e}maS", "שרה", "שרה"])
    expect party.open_tab(party.ann).texts(css(".list p"))
      == ["Sam", "maS", "\u{2068}שרה\u{2069}", "\u{2068}שרה (2)\u{2069}"]
  })
}
