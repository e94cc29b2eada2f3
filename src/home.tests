import test_tabs { css }
import server/scenarios { anonymous, kill, start, wait }
import ./account { joined }
import ./main { play }
import ./scenes {
  accounts_named, finished_party, let_pages_follow, party_in_lobby, seated, start_contest,
}
import ./hosting

with scenarios

test "a host's contests are listed newest first, and for nobody else" with test_tabs {
  play(() => {
    tab = joined("Ann").open_tab("/")
    expect tab.has_text(css(".empty"), "Nothing on ice.")
    for title in ["Friday", "Saturday", "Sunday"] {
      tab.type("Contest name", title)
      tab.click("Open the lobby")
      wait(1s)
      tab.visit("/")
    }

    expect tab.texts(css(".contest h3")) == ["Sunday", "Saturday", "Friday"]
    expect joined("Bo").send(Server.home.my_contests()).is_empty()
    expect anonymous().send(Server.home.my_contests()) fails e and e.kind is :signed_out
  })
}

test "a contest needs a name" with test_tabs {
  play(() => {
    tab = joined("Ann").open_tab("/")
    tab.type("Contest name", " ")
    tab.click("Open the lobby")
    expect tab.is_visible("Name the contest in up to 50 characters.")
  })
}

test "one lobby is opened, even if the call is sent again after a restart" {
  play(() => {
    ann = joined("Ann")
    same_call = ann.with_header("idempotency-key", "k1")
    opening = Server.hosting.host(Settings { title: "Friday", rounds: 3, pace: :brisk })
    code = same_call.send(opening)
    kill()
    start([])
    expect same_call.send(opening) == code
    expect ann.send(Server.home.my_contests()).size == 1
  })
}

test "the list says when it's your move" with test_tabs {
  play(() => {
    party = party_in_lobby()
    tab = party.bo().open_tab("/")
    expect tab.texts(css(".badge")) == ["In the lobby"]
    start_contest(party.ann(), party.code)
    let_pages_follow()
    expect tab.texts(css(".badge")) == ["Your move", "Round 1 of 3"]
    party.draw_and_shout(party.bo(), 1, 1)
    let_pages_follow()
    expect tab.texts(css(".badge")) == ["Round 1 of 3"]
  })
}

test "a player's record counts only the contests that are over" with test_tabs {
  play(() => {
    party = finished_party()
    _ = party.bo().send(Server.hosting.rematch(party.code))
    (ann, bo) = (party.ann().open_tab("/"), party.bo().open_tab("/"))
    expect bo.texts(css(".stats dd")) == ["1", "1", "2"]
    expect bo.texts(css(".badge")) == ["In the lobby", "You won"]
    expect ann.texts(css(".stats dd")) == ["1", "0", "1"]
    expect ann.texts(css(".badge")) == ["Place 2 of 3"]
  })
}

test "a record lists the latest five contests, until it's asked for them all" with test_tabs {
  play(() => {
    players = accounts_named(["Ann", "Bo"])
    for night in 1..=6 {
      settings = Settings { title: "Night {night}", rounds: 1, pace: :brisk, has_reckoning: true }
      party = seated(players, settings)
      start_contest(party.ann(), party.code)
      party.all_shout([5, 3], [5, 3])
      party.end_round()
      wait(1s)
    }

    ann = players[0].open_tab("/")
    expect ann.texts(css(".stats dt")) == ["Played", "Won", "Prizes"]
    expect ann.texts(css(".stats dd")) == ["6", "6", "6"]
    latest: List<Text> = ["Night 6", "Night 5", "Night 4", "Night 3", "Night 2"]
    expect ann.texts(css(".contest h3")) == latest
    ann.click("Show all 6")
    expect ann.texts(css(".contest h3")) == latest + ["Night 1"]
    expect not ann.is_visible("Show all 6")
  })
}
