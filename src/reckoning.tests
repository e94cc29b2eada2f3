// The closing reckoning, as each screen shows it. The figures were worked out by hand.
import calls { Edit }
import tasks
import test_tabs { BrowserTab, css, open_tab }
import server/scenarios { TestClient, kill, start, wait }
import ../share/contest { Rounds, Settings }
import ./account { joined }
import ./board { Board }
import ./main { play }
import ./scenes { Party, let_pages_follow, rig_draw, started_party }
import ./hosting
import ./lobby
import ./moves

with scenarios, test_tabs

fn lines(tab: BrowserTab) -> List<Text> { tab.texts(css(".reckoning :is(li, p)")) }

// ## The setting

const notice = "Ends with a closing reckoning"

fn mentions_reckoning(tab: BrowserTab) -> Bool { tab.has_text(css("main"), "reckoning") }

test "the form has it on, and only the host turns it off, in the lobby and for the rematch too" {
  play(() => {
    (ann, guest) = (joined("Ann"), joined("guest", shown_as: "you"))
    host_tab = ann.open_tab("/")
    expect host_tab.is_checked("Closing reckoning")
    host_tab.click("Open the lobby")
    code = copy host_tab.texts(css(".code"))[0]
    guest_tab = guest.open_tab("/contests/{code}")
    guest_tab.click("Take a seat")
    let_pages_follow()
    for tab in [host_tab, guest_tab] {
      expect tab.texts(css(".list p")) == ["Ann", "you (2)"]
      expect tab.has_text(css("hgroup"), "5 rounds") and tab.has_text(css("hgroup"), notice)
      expect tab.has_text(css("main"), "This contest ends with a closing reckoning.")
      expect tab.count(css(".alert")) == 0
    }

    host_tab.click("Change settings")
    host_tab.click("Closing reckoning")
    host_tab.click("Save")
    let_pages_follow()
    expect host_tab.has_text(css(".alert"), "a wild shout could pay")
    expect host_tab.has_text(css(".alert"), "turn on the closing reckoning")
    expect not mentions_reckoning(guest_tab)

    off = ann.send(Server.board.show(code)).settings
    turning_on =
      Server.lobby.change_settings(code, Edit.of(off, Settings { ..off, has_reckoning: true }))
    expect guest.send(turning_on) fails e and e.message == "Only the host can do that."
    host_tab.click("Start the contest")
    expect ann.send(turning_on) fails e and e.message == "This contest has already started."
    expect host_tab.is_visible("Round 1 of 5") and not mentions_reckoning(host_tab)

    for round in 1..=5 {
      for player in [ann, guest] {
        player.send(Server.moves.draw(code, round))
        player.send(Server.moves.shout(code, round, 999))
      }

      for player in [ann, guest] { player.send(Server.moves.be_ready(code, round)) }
    }

    rematch = guest.send(Server.hosting.rematch(code))
    expect not guest.send(Server.board.show(rematch)).settings.has_reckoning
  })
}

test "the round screen says that there's a reckoning, and the rematch has one too" {
  play(() => {
    party = started_party(rounds: 1, has_reckoning: true)
    bo = party.open_tab(party.bo())
    expect bo.is_visible(notice)
    expect bo.has_text(css("main"), "This contest ends with a closing reckoning.")
    party.all_shout([1, 1, 1], [1, 1, 1])
    party.end_round()
    let_pages_follow()
    bo.click("Play again")
    expect bo.has_text(css("hgroup"), notice)
  })
}

test "outside a contest, the rules give the reckoning as the host's choice" {
  play(() => {
    for tab in [open_tab("/", browser: "phone"), joined("Ann").open_tab("/")] {
      expect tab.has_text(
        css("main"),
        "Unless the host turns it off, a contest ends with a closing",
      )
    }
  })
}

// ## The end of a contest

// Ann shouts 999 throughout, and Bo catches her twice. All but the last round have ended.
fn wild_against_honest(has_reckoning: Bool) -> Party {
  party = started_party(["Ann", "Bo"], rounds: 5, has_reckoning: has_reckoning)
  for round in 1..=5 {
    party.all_shout([6, 6], [999, 6 * round])
    if round <= 2 { party.inspect(party.bo(), party.ann()) }
    if round < 5 { party.end_round() }
  }

  expect party.prizes() == [3, 2]
  party
}

test "a wild shouter leads until the end, and then loses everywhere, even after a restart" {
  play(() => {
    party = wild_against_honest(true)
    expect not party.open_tab(party.bo()).is_visible("The reckoning")
    party.end_round()
    for _ in 0..2 {
      bo = party.open_tab(party.bo())
      expect bo.texts(css("h1")) == ["Bo wins!"] and bo.is_visible("The reckoning")
      expect lines(bo) == [
        "Round 3: Ann forfeits a prize (999 shouted, 30 opened in all).",
        "Round 3: Bo takes a prize with 18.",
        "Round 4: Ann forfeits a prize (999 shouted, 30 opened in all).",
        "Round 4: Bo takes a prize with 24.",
        "Round 5: Ann forfeits a prize (999 shouted, 30 opened in all).",
        "Round 5: Bo takes a prize with 30.",
      ]

      expect bo.texts(css(".standings h3")) == ["1. Bo", "2. Ann"]
      expect bo.texts(css(".standings .badge")) == ["5 prizes", "0 prizes"]
      bo.visit("/")
      expect bo.texts(css(".badge")) == ["You won"]
        and bo.texts(css(".stats dd")) == ["1", "1", "5"]
      expect party.ann().open_tab("/").texts(css(".stats dd")) == ["1", "0", "0"]
      kill()
      start([])
    }
  })
}

test "with the reckoning off, the wild shouter wins" {
  play(() => {
    party = wild_against_honest(false)
    party.end_round()
    bo = party.open_tab(party.bo())
    expect bo.texts(css("h1")) == ["Ann wins!"] and party.prizes() == [3, 2]
    expect not mentions_reckoning(bo) and not bo.has_text(css("main"), "orfeit")
  })
}

test "a shout that's just made up is kept, and a prize passes only to another that's made up" {
  play(() => {
    party = started_party(["Ann", "Bo"], rounds: 3, has_reckoning: true)
    for shouts in [[12, 3], [13, 6], [13, 10]] {
      party.all_shout([4, 3], shouts)
      party.end_round()
    }

    ann = party.open_tab(party.ann())
    expect lines(ann) == [
      "Round 2: Ann forfeits a prize (13 shouted, 12 opened in all).",
      "Round 2: Bo takes a prize with 6.",
      "Round 3: Ann forfeits a prize (13 shouted, 12 opened in all).",
    ]

    expect ann.texts(css("h1")) == ["Ann and Bo share the win!"] and party.prizes() == [1, 1]
  })
}

test "a round whose prize went to a catch isn't forfeited as well" {
  play(() => {
    party = started_party(["Ann", "Bo", "Cy"], rounds: 3, has_reckoning: true)
    for i, shouts in [[8, 4, 2], [20, 8, 4], [20, 12, 6]] {
      party.all_shout([5, 4, 2], shouts)
      if i == 1 { party.inspect(party.cy(), party.ann()) }
      party.end_round()
    }

    expect party.prizes() == [1, 1, 1]
    expect lines(party.open_tab(party.cy())) == [
      "Round 3: Ann forfeits a prize (20 shouted, 15 opened in all).",
      "Round 3: Bo takes a prize with 12.",
    ]
  })
}

test "a prize doesn't pass if a tied winner made up their shout" {
  play(() => {
    party = started_party(["Ann", "Bo", "Cy", "Di"], rounds: 1, has_reckoning: true)
    party.all_shout([9, 5, 7, 7], [9, 9, 7, 7])
    party.end_round()
    di = party.open_tab(party.di())
    expect lines(di) == ["Round 1: Bo forfeits a prize (9 shouted, 5 opened in all)."]
    expect di.texts(css("h1")) == ["Ann wins!"] and party.prizes() == [1, 0, 0, 0]
  })
}

test "if both winners forfeit, the tied runners-up take one prize each" {
  play(() => {
    party = started_party(["Ann", "Bo", "Cy", "Di"], rounds: 1, has_reckoning: true)
    party.all_shout([8, 5, 7, 7], [9, 9, 7, 7])
    party.end_round()
    di = party.open_tab(party.di())
    expect lines(di) == [
      "Round 1: Ann forfeits a prize (9 shouted, 8 opened in all).",
      "Round 1: Bo forfeits a prize (9 shouted, 5 opened in all).",
      "Round 1: Cy takes a prize with 7.",
      "Round 1: Di takes a prize with 7.",
    ]

    expect di.texts(css("h1")) == ["Cy and Di share the win!"] and party.prizes() == [0, 0, 1, 1]
  })
}

test "a forfeit comes before an earlier seat's gain, and namesakes keep their numbers" {
  play(() => {
    party = started_party(["Sam", "Sam"], rounds: 1, has_reckoning: true)
    party.all_shout([4, 4], [4, 5])
    party.end_round()
    expect lines(party.open_tab(party.players[0])) == [
      "Round 1: Sam (2) forfeits a prize (5 shouted, 4 opened in all).",
      "Round 1: Sam takes a prize with 4.",
    ]
  })
}

test "a bluffer keeps a prize that they took by a catch" {
  (is_caught_back, prizes, line) = each(
    (false, [0, 1], "Round 2: Bo forfeits a prize (30 shouted, 6 opened in all)."),
    (true, [1, 1], "No prize was forfeited."),
  )
  play(() => {
    party = started_party(["Ann", "Bo"], rounds: 2, has_reckoning: true)
    party.all_shout([3, 3], [20, 10])
    party.inspect(party.bo(), party.ann())
    party.end_round()
    party.all_shout([3, 3], [20, 30])
    if is_caught_back { party.inspect(party.ann(), party.bo()) }
    party.end_round()
    expect party.prizes() == prizes and lines(party.open_tab(party.ann())) == [line]
  })
}

test "calling time on an absent bluffer reckons the shout that was filled in" {
  play(() => {
    party = started_party(["Ann", "Bo"], rounds: 2, has_reckoning: true)
    party.all_shout([5, 4], [9, 4])
    party.end_round()
    bo = party.open_tab(party.bo())
    rig_draw(3)
    bo.click("Shuck")
    bo.click("Shout it!")
    wait(61s)
    bo.click("Call time and move on")
    bo.click("Ready for the reveal")
    wait(61s)
    expect party.prizes() == [2, 0]
    bo.click("Call time and move on")
    expect party.prizes() == [0, 2]
    expect lines(bo) == [
      "Round 1: Ann forfeits a prize (9 shouted, 5 opened in all).",
      "Round 1: Bo takes a prize with 4.",
      "Round 2: Ann forfeits a prize (9 shouted, 5 opened in all).",
      "Round 2: Bo takes a prize with 7.",
    ]
  })
}

test "it's held once, though everyone ends the contest together and the server crashes" {
  play(() => {
    party = started_party(["Ann", "Bo", "Cy"], rounds: 1, has_reckoning: true)
    party.all_shout([2, 5, 4], [9, 5, 4])
    (code, players) = (party.code, party.players)
    for player in players[..2] { player.send(Server.moves.be_ready(code, 1)) }
    wait(1m)
    calling_time = Server.moves.call_time(code, 1, :inspecting)
    endings = [calling_time, calling_time, Server.moves.be_ready(code, 1)]
    simulate(() => {
      _ = tasks.map_index(3, i => players[i].post_call(endings[i]))
    })

    _ = players[0].post_call(calling_time)
    _ = players[1].send(Server.hosting.rematch(code))
    expect party.prizes() == [0, 1, 0]
  })
}

// ## The charts and the sheet

test "the charts and the sheet show who won each round, and mark what the reckoning moved" {
  play(() => {
    party = started_party(["Ann", "Bo"], rounds: 3, has_reckoning: true)
    for shouts in [[12, 3], [13, 6], [13, 10]] {
      party.all_shout([4, 3], shouts)
      party.end_round()
    }

    tab = party.open_tab(party.ann())
    expect tab.texts(css(".entry")) == [
      "Prize for 12 had 4 made up",
      "3 had 3",
      "Prize for 13 had 8 forfeited",
      "6 had 6 gained",
      "Prize for 13 had 12 forfeited",
      "10 had 9",
    ]

    // The rounds are at 100, 204 and 308, and an oyster is 8 units tall, above a floor at 182.
    (ann, bo) = (".standings > :nth-child(1)", ".standings > :nth-child(2)")
    expect tab.count(css("{ann} .won")) == 3 and tab.count(css("{bo} .won")) == 0
    expect tab.count(css(".chart .forfeited")) == 2 and tab.count(css(".chart .passed")) == 1
    expect tab.count(css("{ann} .forfeited[y1='71']:is([x1='197'], [x1='301'])")) == 2
    expect tab.count(css("{bo} .passed[d^='M204 127 ']")) == 1
    expect tab.has_text(css(".legend"), "Took it, then forfeited")
    expect tab.has_text(css(".legend"), "Gained at the reckoning")
  })
}

test "a full table's twelve rounds fit on a phone" {
  set_time_limit(2m)
  play(() => {
    long = "W".repeat(96)
    party = started_party(
      ["Ann", "Bo", "Cy", "Di", "Christopher Adams", "You", long, long],
      rounds: 12,
      has_reckoning: true,
    )
    for round in 1..=12 {
      shouts = [9, 8, 7, 6, 5, 4, 7, 9].map(pace => pace * round)
      party.all_shout(
        [5, 6, 7, 6, 5, 4, 7, 3],
        if round < 11 { shouts } else { [999] + shouts[1..] },
      )
      if round == 9 { party.inspect(party.di(), party.ann()) }
      party.end_round()
    }

    tab = party.open_tab(party.ann())
    tab.resize(320, 800)
    expect tab.count(css(".forfeit")) == 11 and lines(tab).size == 20
    expect not tab.overflows_horizontally(css("html"))
    expect not tab.overflows_horizontally(css(".reckoning"))
  })
}

// ## The notes on the sheet

// Returns the notes in a seat's column, one for each round that has been heard, or "" for none.
fn notes(tab: BrowserTab, seat: Int) -> List<Text> {
  List.filled_by(tab.count(css("tbody tr")), i => {
    cell = "tbody tr:nth-child({i + 1}) > :nth-child({seat + 2})"
    tab.texts(css("{cell} :is(.note, .fate)")).join(" and ")
  })
}

// Returns the notes in every column of that tab's sheet, once it has caught up.
fn sheet(tab: BrowserTab) -> List<List<Text>> {
  let_pages_follow()
  List.filled_by(tab.count(css("thead th")) - 1, seat => notes(tab, seat))
}

test "a player's own notes follow each draw, and a rival sees them only at the end" {
  play(() => {
    party = started_party(["Ann", "Bo"], rounds: 3, has_reckoning: true)
    (ann, bo) = (party.open_tab(party.ann()), party.open_tab(party.bo()))
    ann_sees: List<(Int, List<Text>, List<Text>)> = [
      (8, [], ["4 short"]),
      (13, ["made up"], ["made up", "5 short"]),
      (13, ["made up", "1 short"], ["made up", "1 short", "1 short"]),
    ]

    for i, (total, once_drawn, once_heard) in ann_sees {
      round = i + 1
      let_pages_follow()
      rig_draw(4)
      ann.click("Shuck")
      expect notes(ann, 0) == once_drawn

      party.ann().send(Server.moves.shout(party.code, round, total))
      party.draw_and_shout(party.bo(), 3, 3 * round)
      blank = List.filled(round, Text())
      expect sheet(ann) == [once_heard, blank] and sheet(bo) == [blank, blank]
      if round == 3 { expect ann.is_visible("Prizes not yet made up: 2") }
      party.end_round()
    }

    for tab in [ann, bo] {
      expect sheet(tab) == [["made up", "forfeited", "forfeited"], ["", "gained", "gained"]]
    }
  })
}

test "everyone sees which prize a catch took away, to the end and after a restart" {
  play(() => {
    party = started_party(["Ann", "Bo", "Cy"], rounds: 3, has_reckoning: true)
    tabs = party.open_tabs()
    party.all_shout([5, 4, 2], [8, 4, 2])
    party.end_round()
    party.all_shout([5, 4, 2], [20, 8, 4])
    let_pages_follow()
    for tab in tabs { expect not tab.has_text(css("table"), "taken away") }

    party.inspect(party.cy(), party.ann())
    let_pages_follow()
    for tab in tabs {
      expect notes(tab, 0)[1] == "taken away" and notes(tab, 2) == ["", ""]
    }

    party.end_round()
    party.all_shout([5, 4, 2], [20, 12, 6])
    expect sheet(tabs[0]) == [["made up", "taken away", "5 short"], ["", "", ""], ["", "", ""]]
    expect sheet(tabs[1]) == [["", "taken away", ""], ["", "", ""], ["", "", ""]]
    expect sheet(tabs[2]) == [["made up", "taken away", ""], ["", "", ""], ["", "", ""]]

    party.end_round()
    closing: List<List<Text>> = [
      ["made up", "taken away", "forfeited"],
      ["", "", "gained"],
      ["", "", ""],
    ]
    for tab in tabs { expect sheet(tab) == closing }
    kill()
    start([])
    for tab in party.open_tabs() { expect sheet(tab) == closing }
  })
}

test "with the reckoning off, no sheet has a note" {
  play(() => {
    party = started_party(["Ann", "Bo", "Cy"], rounds: 3, has_reckoning: false)
    tabs = party.open_tabs()
    for i, shouts in [[8, 4, 2], [20, 8, 4], [20, 12, 6]] {
      party.all_shout([5, 4, 2], shouts)
      if i == 1 { party.inspect(party.cy(), party.ann()) }
      for tab in tabs {
        expect sheet(tab) == List.filled(3, List.filled(i + 1, Text()))
      }

      party.end_round()
    }

    for tab in tabs {
      expect sheet(tab) == [["", "", ""], ["", "", ""], ["", "", ""]]
    }
  })
}

test "an inspector sees how a rival's prizes stand by the count that they found" {
  (first_shout, note) = each((9, "2 short"), (7, "made up"))
  play(() => {
    party = started_party(["Ann", "Bo"], rounds: 3, has_reckoning: true)
    tabs = party.open_tabs()
    party.all_shout([5, 3], [first_shout, 3])
    party.end_round()
    party.all_shout([2, 3], [12, 6])
    party.inspect(party.bo(), party.ann())
    for tab in tabs { expect sheet(tab) == [[note, "taken away"], ["", ""]] }
  })
}

test "an inspector's shortfall goes when the next round begins, but what was made up stays so" {
  oysters = each(1, 12)
  play(() => {
    party = started_party(["Ann", "Bo", "Cy"], rounds: 5, has_reckoning: true)
    (bo, cy) = (party.open_tab(party.bo()), party.open_tab(party.cy()))
    for total in [7, 9] {
      party.all_shout([2, 1, 1], [total, 1, 1])
      party.end_round()
    }

    party.all_shout([3, 1, 1], [12, 1, 1])
    party.inspect(party.bo(), party.ann())
    expect sheet(bo)[0] == ["made up", "2 short", "taken away"]
    expect sheet(cy)[0] == ["", "", "taken away"]
    party.end_round()
    expect sheet(bo)[0] == ["made up", "", "taken away"]
    party.all_shout([oysters, 1, 1], [12, 1, 1])
    expect sheet(bo)[0] == ["made up", "", "taken away", ""]
    expect sheet(cy)[0] == ["", "", "taken away", ""]
  })
}

// Ann has 20 oysters from the second round on, which only Bo finds out.
test "a clean verdict tells the whole table that the shouts up to that one are made up" {
  play(() => {
    party = started_party(["Ann", "Bo", "Cy"], rounds: 5, has_reckoning: true)
    (bo, cy) = (party.open_tab(party.bo()), party.open_tab(party.cy()))
    for i, total in [12, 15, 15, 16] {
      party.all_shout([10, 1, 1], [total, 1, 1])
      if i == 1 {
        expect sheet(cy)[0] == ["", ""]
        party.inspect(party.bo(), party.ann())
      }

      party.end_round()
    }

    expect sheet(bo)[0] == ["made up", "made up", "made up", "made up"]
    expect sheet(cy)[0] == ["made up", "made up", "made up", ""]
  })
}

test "a catch takes away a prize that was made up, and not the bluff that won nothing" {
  play(() => {
    party = started_party(["Ann", "Bo"], rounds: 2, has_reckoning: true)
    (ann, bo) = (party.open_tab(party.ann()), party.open_tab(party.bo()))
    party.all_shout([5, 4], [5, 4])
    party.end_round()
    party.all_shout([1, 8], [7, 12])
    expect sheet(ann) == [["made up", ""], ["", ""]]
    party.inspect(party.bo(), party.ann())
    expect sheet(ann) == [["taken away", ""], ["", ""]]
    expect sheet(bo) == [["taken away", ""], ["", "made up"]]
  })
}

test "tied winners each have their own note" {
  play(() => {
    party = started_party(["Ann", "Bo"], rounds: 1, has_reckoning: true)
    (ann, bo) = (party.open_tab(party.ann()), party.open_tab(party.bo()))
    party.all_shout([9, 5], [9, 9])
    expect sheet(ann) == [["made up"], [""]] and sheet(bo) == [[""], ["4 short"]]
    party.end_round()
    for tab in [ann, bo] { expect sheet(tab) == [["made up"], ["forfeited"]] }
  })
}

test "a round's prize stays taken away, though its winner gets a prize back by a catch" {
  play(() => {
    party = started_party(["Ann", "Bo"], rounds: 2, has_reckoning: true)
    ann = party.open_tab(party.ann())
    party.all_shout([3, 3], [20, 3])
    party.inspect(party.bo(), party.ann())
    party.end_round()
    party.all_shout([3, 3], [20, 10])
    party.inspect(party.ann(), party.bo())
    expect sheet(ann) == [["taken away", "14 short"], ["", ""]]
    party.end_round()
    expect sheet(ann) == [["taken away", "forfeited"], ["", ""]] and party.prizes() == [1, 0]
  })
}

test "three columns of the longest notes fit on a phone" {
  play(() => {
    party = started_party(["Ann", "Bo", "Cy"], rounds: 2, has_reckoning: true)
    party.all_shout([5, 4, 2], [20, 20, 20])
    for seat in 0..3 {
      party.inspect(party.players[seat], party.players[(seat + 1) % 3])
    }

    party.end_round()
    party.all_shout([5, 4, 2], [999, 999, 999])
    ann = party.open_tab(party.ann())
    ann.resize(360, 800)
    expect sheet(ann) == [["taken away", "989 short"], ["taken away", ""], ["taken away", ""]]
    box = ann.bounding_box(css("table"))
    expect box.x + box.width <= 360.0
  })
}

// ## Advice

// Opens Ann's page, and has her draw 4.
fn choosing_a_shout(party: Party) -> BrowserTab {
  ann = party.open_tab(party.ann())
  rig_draw(4)
  ann.click("Shuck")
  ann
}

fn chance_of(tab: BrowserTab, typed: Str) -> Text {
  tab.type("Your running total", typed)
  tab.texts(css(".chance")).join("")
}

test "a shout above the count shows its chance of being made up, if there's a reckoning" {
  has_reckoning = each(true, false)
  chances: [(Str, Str)] = [
    ("4", ""),
    ("6", "Chance of making it up: 100%"),
    ("7", "Chance of making it up: 99%"),
    ("16", "Chance of making it up: 61%"),
    ("27", "Chance of making it up: 2%"),
    ("28", "Chance of making it up: under 1%"),
    ("29", "You can't make that up."),
    ("1000", ""),
  ]

  play(() => {
    ann = choosing_a_shout(started_party(["Ann", "Bo"], rounds: 3, has_reckoning: has_reckoning))
    for (typed, words) in chances {
      expect chance_of(ann, typed) == (if has_reckoning { words } else { "" })
    }
  })
}

test "in the last round, no shout above the count can be made up" {
  play(() => {
    party = started_party(["Ann", "Bo"], rounds: 2, has_reckoning: true)
    party.all_shout([1, 1], [3, 1])
    party.end_round()
    ann = choosing_a_shout(party)
    expect chance_of(ann, "5") == "" and chance_of(ann, "6") == "You can't make that up."
  })
}

test "a shout that would go down gets no chance, and holding at the last one does" {
  play(() => {
    party = started_party(["Ann", "Bo"], rounds: 3, has_reckoning: true)
    party.all_shout([1, 1], [15, 1])
    party.end_round()
    ann = choosing_a_shout(party)
    expect chance_of(ann, "14") == "" and chance_of(ann, "15") == "Chance of making it up: 25%"
  })
}

// The page's numbers are at their largest here.
test "the chance is exact with eleven draws to come" {
  play(() => {
    ann = choosing_a_shout(started_party(["Ann", "Bo"], rounds: 12, has_reckoning: true))
    expect chance_of(ann, "16") == "Chance of making it up: 99%"
    expect chance_of(ann, "76") == "Chance of making it up: 50%"
    expect chance_of(ann, "136") == "Chance of making it up: under 1%"
  })
}

test "each player alone sees how many prizes they'd forfeit, as they win, draw and are caught" {
  has_reckoning = each(true, false)
  play(() => {
    party = started_party(["Ann", "Bo"], rounds: 4, has_reckoning: has_reckoning)
    (ann, bo) = (party.open_tab(party.ann()), party.open_tab(party.bo()))
    seen = [
      prizes_at_stake(ann, bo, () => party.all_shout([5, 4], [9, 4])),
      prizes_at_stake(ann, bo, () => {
        party.end_round()
        party.all_shout([1, 4], [20, 8])
      }),
      prizes_at_stake(ann, bo, () => party.inspect(party.bo(), party.ann())),
      prizes_at_stake(ann, bo, () => party.end_round()),
      prizes_at_stake(ann, bo, () => {
        rig_draw(3)
        ann.click("Shuck")
      }),
    ]

    (one, two) = ("Prizes not yet made up: 1", "Prizes not yet made up: 2")
    expect seen == (if has_reckoning { [one, two, one, one, ""] } else { ["", "", "", "", ""] })
  })
}

// Returns what the bluffer's page says after these moves.
fn prizes_at_stake(bluffer: BrowserTab, honest: BrowserTab, moves: fn()) -> Text {
  moves()
  let_pages_follow()
  expect not honest.has_text(css("main"), "not yet made up")
  bluffer.texts(css(".at-stake")).join("")
}

test "the prizes at stake stay in view while the next shout is chosen" {
  play(() => {
    party = started_party(["Ann", "Bo"], rounds: 2, has_reckoning: true)
    party.all_shout([4, 4], [9, 4])
    party.end_round()
    expect choosing_a_shout(party).is_visible("Prizes not yet made up: 1")
  })
}
