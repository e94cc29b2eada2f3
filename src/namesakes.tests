// Players who share a name, as each screen shows them.
import test_tabs { css }
import server/scenarios
import ./account
import ./hosting
import ./main { play }
import ./scenes { let_pages_follow, party_in_lobby, start_contest, started_party, visible_part }

with scenarios, test_tabs

test "namesakes are numbered in the order of their seats, and again when one leaves" {
  play(() => {
    party = party_in_lobby(["Ann", "Sam", "sam", "Sam"])
    tabs = party.players[..3].map(player => party.open_tab(player))
    for tab in tabs {
      expect tab.texts(css(".list p")) == ["Ann", "Sam", "sam (2)", "Sam (3)"]
    }

    tabs[1].click("Give up my seat")
    let_pages_follow()
    for tab in tabs {
      expect tab.texts(css(".list p")) == ["Ann", "sam", "Sam (2)"]
    }

    expect tabs[2].texts(css(".own-account .wide-only")) == ["sam"]
    expect tabs[0].texts(css(".list .avatar")) == ["A", "s", "S"]
  })
}

test "a name that has a number of its own doesn't pass for a numbered one" {
  play(() => {
    party = party_in_lobby(["Sam", "Sam (2)", "Sam", "Sam (2)"])
    expect party.names(party.players[1]) == ["Sam", "Sam (2)", "Sam (3)", "Sam (2) (2)"]
  })
}

test "a player called You is numbered, and isn't taken for the viewer's own seat" {
  play(() => {
    party = party_in_lobby(["Ann", "you", "You", "Young"])
    expect party.names(party.players[1]) == ["Ann", "you (2)", "You (3)", "Young"]
    start_contest(party.ann(), party.code)
    expect party.open_tab(party.ann()).texts(css(".name")) == ["You", "you (2)", "You (3)", "Young"]
  })
}

test "an invisible character doesn't let a player pass for another, or sit with no name" {
  play(() => {
    party = party_in_lobby([
      "Sam",
      "Sam\u{200b}",
      "Sa\u{ad}m",
      "You\u{200b}",
      "\u{200e}",
      "\u{3164}",
      "Player",
      "S\u{430}m",
    ])
    for player in party.players[..2] {
      expect party.open_tab(player).texts(css(".list p")).map(visible_part) == [
        "Sam",
        "Sam (2)",
        "Sam (3)",
        "You (2)",
        "Player",
        "Player (2)",
        "Player (3)",
        "S\u{430}m",
      ]
    }

    expect party.players[1].send(Server.account.my_name()) == "Sam\u{200b}"
  })
}

test "an avatar has a name's initials, without any number or isolate" {
  play(() => {
    party = started_party(
      ["Ann Lee", "Ann Lee", "Sam (2)", "שרה", "שרה", "\u{200e}"],
      has_reckoning: true,
    )
    tab = party.open_tab(party.players[0])
    expect tab.texts(css(".bar .avatar")) == ["AL", "AL", "S", "ש", "ש", "P"]
  })
}

test "the second Sam is Sam (2) from the first prize to the home list" {
  play(() => {
    party = started_party(["Ann", "Sam", "Sam"], rounds: 1)
    party.all_shout([5, 6, 9], [5, 6, 9])
    ann = party.open_tab(party.ann())
    expect ann.is_visible("Sam (2) takes this round's prize")
    expect ann.texts(css(".name")) == ["You", "Sam", "Sam (2)"]
    expect ann.texts(css(".bar .avatar")) == ["A", "S", "S"]
    ann.click("Inspect Sam (2)")
    expect ann.texts(css(".log li"))
      == ["Round 1: You inspected Sam (2) and found no bluff (9 shouted, 9 opened)."]
    ann.click("Ready for the reveal")
    expect ann.is_visible("Waiting for Sam and Sam (2).")
    party.end_round()
    let_pages_follow()
    expect ann.texts(css("h1")) == ["Sam (2) wins!"]
    expect ann.texts(css(".standings h3")) == ["1. Sam (2)", "2. Ann", "2. Sam"]
    expect ann.texts(css(".standings .avatar")) == ["S", "A", "S"]
    expect ann.name_of(css(".standings > :first-child .chart")).starts_with("Sam (2)'s shouts")
    expect ann.texts(css("thead th")) == ["Round", "Ann", "Sam", "Sam (2)"]
    ann.visit("/")
    expect ann.texts(css(".contest small")) == ["Ann, Sam, Sam (2)"]
  })
}

test "a rematch is offered under the name that its host had in the contest" {
  play(() => {
    party = started_party(["Ann", "Sam", "Sam"], rounds: 1)
    party.all_shout([1, 1, 1], [1, 1, 1])
    party.end_round()
    _ = party.players[2].send(Server.hosting.rematch(party.code))
    first_sam = party.open_tab(party.players[1])
    first_sam.click("Join Sam (2)'s rematch")
    expect first_sam.texts(css(".list p")) == ["Sam", "Sam (2)"]
  })
}

test "the host removes the right Sam, and can tell the removed ones apart" {
  play(() => {
    party = party_in_lobby(["Ann", "Sam", "Sam", "Sam"])
    host = party.open_tab(party.ann())
    host.click("Remove Sam (2)")
    expect party.board(party.players[2]).you_are_removed
    host.click("Remove Sam")
    expect host.texts(css(".list p")) == ["Ann", "Sam", "Sam (2)", "Sam (3)"]
    expect host.texts(css(".removed p")) == ["Sam (2)", "Sam (3)"]
    host.click("Let back in: Sam (3)")
    expect party.board(party.players[2]).you_are_removed
      and not party.board(party.players[1]).you_are_removed
  })
}
