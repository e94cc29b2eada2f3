// The prizes that the closing reckoning moves, and how the closing screen tells of them. The
// figures were worked out by hand.
import tasks
import test_tabs { BrowserTab, css }
import server/scenarios { kill, start, wait }
import ./hosting
import ./main { play }
import ./moves
import ./scenes { Party, rig_draw, started_party }

with scenarios, test_tabs

fn lines(tab: BrowserTab) -> List<Text> { tab.texts(css(".reckoning :is(li, p)")) }

// Ann shouts 999 throughout, and Bo catches her twice. All but the last round have ended.
fn wild_against_honest(has_reckoning: Bool) -> Party {
  party = started_party(["Ann", "Bo"], rounds: 5, has_reckoning: has_reckoning)
  for round in 1..=5 {
    party.all_shout([6, 6], [999, 6 * round])
    if round <= 2 { party.inspect(party.bo(), party.ann()) }
    if round < 5 { party.end_round() }
  }

  expect party.prizes() == [3, 2]
  party
}

test "a wild shouter leads until the end, and then loses everywhere, even after a restart" {
  play(() => {
    party = wild_against_honest(true)
    expect not party.open_tab(party.bo()).is_visible("The reckoning")
    party.end_round()
    for _ in 0..2 {
      bo = party.open_tab(party.bo())
      expect bo.texts(css("h1")) == ["Bo wins!"] and bo.is_visible("The reckoning")
      expect lines(bo) == [
        "Round 3: Ann forfeits a prize (999 shouted, 30 opened in all).",
        "Round 3: Bo takes a prize with 18.",
        "Round 4: Ann forfeits a prize (999 shouted, 30 opened in all).",
        "Round 4: Bo takes a prize with 24.",
        "Round 5: Ann forfeits a prize (999 shouted, 30 opened in all).",
        "Round 5: Bo takes a prize with 30.",
      ]

      expect bo.texts(css(".standings h3")) == ["1. Bo", "2. Ann"]
      expect bo.texts(css(".standings .badge")) == ["5 prizes", "0 prizes"]
      bo.visit("/")
      expect bo.texts(css(".badge")) == ["You won"]
        and bo.texts(css(".stats dd")) == ["1", "1", "5"]
      expect party.ann().open_tab("/").texts(css(".stats dd")) == ["1", "0", "0"]
      kill()
      start([])
    }
  })
}

test "with the reckoning off, the wild shouter wins" {
  play(() => {
    party = wild_against_honest(false)
    party.end_round()
    bo = party.open_tab(party.bo())
    expect bo.texts(css("h1")) == ["Ann wins!"] and party.prizes() == [3, 2]
    expect not bo.has_text(css("main"), "reckoning") and not bo.has_text(css("main"), "orfeit")
  })
}

test "a shout that's just made up is kept, and a prize passes only to another that's made up" {
  play(() => {
    party = started_party(["Ann", "Bo"], rounds: 3, has_reckoning: true)
    for shouts in [[12, 3], [13, 6], [13, 10]] {
      party.all_shout([4, 3], shouts)
      party.end_round()
    }

    ann = party.open_tab(party.ann())
    expect lines(ann) == [
      "Round 2: Ann forfeits a prize (13 shouted, 12 opened in all).",
      "Round 2: Bo takes a prize with 6.",
      "Round 3: Ann forfeits a prize (13 shouted, 12 opened in all).",
    ]

    expect ann.texts(css("h1")) == ["Ann and Bo share the win!"] and party.prizes() == [1, 1]
  })
}

test "a round whose prize went to a catch isn't forfeited as well" {
  play(() => {
    party = started_party(["Ann", "Bo", "Cy"], rounds: 3, has_reckoning: true)
    for i, shouts in [[8, 4, 2], [20, 8, 4], [20, 12, 6]] {
      party.all_shout([5, 4, 2], shouts)
      if i == 1 { party.inspect(party.cy(), party.ann()) }
      party.end_round()
    }

    expect party.prizes() == [1, 1, 1]
    expect lines(party.open_tab(party.cy())) == [
      "Round 3: Ann forfeits a prize (20 shouted, 15 opened in all).",
      "Round 3: Bo takes a prize with 12.",
    ]
  })
}

test "a prize doesn't pass if a tied winner made up their shout" {
  play(() => {
    party = started_party(["Ann", "Bo", "Cy", "Di"], rounds: 1, has_reckoning: true)
    party.all_shout([9, 5, 7, 7], [9, 9, 7, 7])
    party.end_round()
    di = party.open_tab(party.di())
    expect lines(di) == ["Round 1: Bo forfeits a prize (9 shouted, 5 opened in all)."]
    expect di.texts(css("h1")) == ["Ann wins!"] and party.prizes() == [1, 0, 0, 0]
  })
}

test "if both winners forfeit, the tied runners-up take one prize each" {
  play(() => {
    party = started_party(["Ann", "Bo", "Cy", "Di"], rounds: 1, has_reckoning: true)
    party.all_shout([8, 5, 7, 7], [9, 9, 7, 7])
    party.end_round()
    di = party.open_tab(party.di())
    expect lines(di) == [
      "Round 1: Ann forfeits a prize (9 shouted, 8 opened in all).",
      "Round 1: Bo forfeits a prize (9 shouted, 5 opened in all).",
      "Round 1: Cy takes a prize with 7.",
      "Round 1: Di takes a prize with 7.",
    ]

    expect di.texts(css("h1")) == ["Cy and Di share the win!"] and party.prizes() == [0, 0, 1, 1]
  })
}

test "a forfeit comes before an earlier seat's gain, and namesakes keep their numbers" {
  play(() => {
    party = started_party(["Sam", "Sam"], rounds: 1, has_reckoning: true)
    party.all_shout([4, 4], [4, 5])
    party.end_round()
    expect lines(party.open_tab(party.players[0])) == [
      "Round 1: Sam (2) forfeits a prize (5 shouted, 4 opened in all).",
      "Round 1: Sam takes a prize with 4.",
    ]
  })
}

test "a bluffer keeps a prize that they took by a catch" {
  (is_caught_back, prizes, line) = each(
    (false, [0, 1], "Round 2: Bo forfeits a prize (30 shouted, 6 opened in all)."),
    (true, [1, 1], "No prize was forfeited."),
  )
  play(() => {
    party = started_party(["Ann", "Bo"], rounds: 2, has_reckoning: true)
    party.all_shout([3, 3], [20, 10])
    party.inspect(party.bo(), party.ann())
    party.end_round()
    party.all_shout([3, 3], [20, 30])
    if is_caught_back { party.inspect(party.ann(), party.bo()) }
    party.end_round()
    expect party.prizes() == prizes and lines(party.open_tab(party.ann())) == [line]
  })
}

test "calling time on an absent bluffer reckons the shout that was filled in" {
  play(() => {
    party = started_party(["Ann", "Bo"], rounds: 2, has_reckoning: true)
    party.all_shout([5, 4], [9, 4])
    party.end_round()
    bo = party.open_tab(party.bo())
    rig_draw(3)
    bo.click("Shuck")
    bo.click("Shout it!")
    wait(61s)
    bo.click("Call time and move on")
    bo.click("Ready for the reveal")
    wait(61s)
    expect party.prizes() == [2, 0]
    bo.click("Call time and move on")
    expect party.prizes() == [0, 2]
    expect lines(bo) == [
      "Round 1: Ann forfeits a prize (9 shouted, 5 opened in all).",
      "Round 1: Bo takes a prize with 4.",
      "Round 2: Ann forfeits a prize (9 shouted, 5 opened in all).",
      "Round 2: Bo takes a prize with 7.",
    ]
  })
}

test "it's held once, though everyone ends the contest together and the server crashes" {
  play(() => {
    party = started_party(["Ann", "Bo", "Cy"], rounds: 1, has_reckoning: true)
    party.all_shout([2, 5, 4], [9, 5, 4])
    (code, players) = (party.code, party.players)
    for player in players[..2] { player.send(Server.moves.be_ready(code, 1)) }
    wait(1m)
    calling_time = Server.moves.call_time(code, 1, :inspecting)
    endings = [calling_time, calling_time, Server.moves.be_ready(code, 1)]
    simulate(() => {
      _ = tasks.map_index(3, i => players[i].post_call(endings[i]))
    })

    _ = players[0].post_call(calling_time)
    _ = players[1].send(Server.hosting.rematch(code))
    expect party.prizes() == [0, 1, 0]
  })
}

test "a full table's twelve rounds fit on a phone" {
  set_time_limit(2m)
  play(() => {
    long = "W".repeat(96)
    party = started_party(
      ["Ann", "Bo", "Cy", "Di", "Christopher Adams", "You", long, long],
      rounds: 12,
      has_reckoning: true,
    )
    for round in 1..=12 {
      shouts = [9, 8, 7, 6, 5, 4, 7, 9].map(pace => pace * round)
      party.all_shout(
        [5, 6, 7, 6, 5, 4, 7, 3],
        if round < 11 { shouts } else { [999] + shouts[1..] },
      )
      if round == 9 { party.inspect(party.di(), party.ann()) }
      party.end_round()
    }

    tab = party.open_tab(party.ann())
    tab.resize(320, 800)
    expect tab.count(css(".forfeit")) == 11 and lines(tab).size == 20
    expect not tab.overflows_horizontally(css("html"))
    expect not tab.overflows_horizontally(css(".reckoning"))
  })
}
