// The notes on "Round by round", as each player reads them. The figures were worked out by hand.
import test_tabs { BrowserTab, css }
import server/scenarios { kill, start }
import ./main { play }
import ./moves
import ./scenes { let_pages_follow, rig_draw, started_party }

with scenarios, test_tabs

// Returns the notes in a seat's column, one for each round that has been heard, or "" for none.
fn notes(tab: BrowserTab, seat: Int) -> List<Text> {
  List.filled_by(tab.count(css("tbody tr")), i => {
    cell = "tbody tr:nth-child({i + 1}) > :nth-child({seat + 2})"
    tab.texts(css("{cell} :is(.note, .fate)")).join(" and ")
  })
}

// Returns the notes in every column of that tab's sheet, once it has caught up.
fn sheet(tab: BrowserTab) -> List<List<Text>> {
  let_pages_follow()
  List.filled_by(tab.count(css("thead th")) - 1, seat => notes(tab, seat))
}

test "a player's own notes follow each draw, and a rival sees them only at the end" {
  play(() => {
    party = started_party(["Ann", "Bo"], rounds: 3, has_reckoning: true)
    (ann, bo) = (party.open_tab(party.ann()), party.open_tab(party.bo()))
    ann_sees: List<(Int, List<Text>, List<Text>)> = [
      (8, [], ["4 short"]),
      (13, ["made up"], ["made up", "5 short"]),
      (13, ["made up", "1 short"], ["made up", "1 short", "1 short"]),
    ]

    for i, (total, once_drawn, once_heard) in ann_sees {
      round = i + 1
      let_pages_follow()
      rig_draw(4)
      ann.click("Shuck")
      expect notes(ann, 0) == once_drawn

      party.ann().send(Server.moves.shout(party.code, round, total))
      party.draw_and_shout(party.bo(), 3, 3 * round)
      blank = List.filled(round, Text())
      expect sheet(ann) == [once_heard, blank] and sheet(bo) == [blank, blank]
      if round == 3 { expect ann.is_visible("Prizes not yet made up: 2") }
      party.end_round()
    }

    for tab in [ann, bo] {
      expect sheet(tab) == [["made up", "forfeited", "forfeited"], ["", "gained", "gained"]]
    }
  })
}

test "everyone sees which prize a catch took away, to the end and after a restart" {
  play(() => {
    party = started_party(["Ann", "Bo", "Cy"], rounds: 3, has_reckoning: true)
    tabs = party.open_tabs()
    party.all_shout([5, 4, 2], [8, 4, 2])
    party.end_round()
    party.all_shout([5, 4, 2], [20, 8, 4])
    let_pages_follow()
    for tab in tabs { expect not tab.has_text(css("table"), "taken away") }

    party.inspect(party.cy(), party.ann())
    let_pages_follow()
    for tab in tabs {
      expect notes(tab, 0)[1] == "taken away" and notes(tab, 2) == ["", ""]
    }

    party.end_round()
    party.all_shout([5, 4, 2], [20, 12, 6])
    expect sheet(tabs[0]) == [["made up", "taken away", "5 short"], ["", "", ""], ["", "", ""]]
    expect sheet(tabs[1]) == [["", "taken away", ""], ["", "", ""], ["", "", ""]]
    expect sheet(tabs[2]) == [["made up", "taken away", ""], ["", "", ""], ["", "", ""]]

    party.end_round()
    closing: List<List<Text>> = [
      ["made up", "taken away", "forfeited"],
      ["", "", "gained"],
      ["", "", ""],
    ]
    for tab in tabs { expect sheet(tab) == closing }
    kill()
    start([])
    for tab in party.open_tabs() { expect sheet(tab) == closing }
  })
}

test "with the reckoning off, no sheet has a note" {
  play(() => {
    party = started_party(["Ann", "Bo", "Cy"], rounds: 3, has_reckoning: false)
    tabs = party.open_tabs()
    for i, shouts in [[8, 4, 2], [20, 8, 4], [20, 12, 6]] {
      party.all_shout([5, 4, 2], shouts)
      if i == 1 { party.inspect(party.cy(), party.ann()) }
      for tab in tabs {
        expect sheet(tab) == List.filled(3, List.filled(i + 1, Text()))
      }

      party.end_round()
    }

    for tab in tabs {
      expect sheet(tab) == [["", "", ""], ["", "", ""], ["", "", ""]]
    }
  })
}

test "an inspector sees how a rival's prizes stand by the count that they found" {
  (first_shout, note) = each((9, "2 short"), (7, "made up"))
  play(() => {
    party = started_party(["Ann", "Bo"], rounds: 3, has_reckoning: true)
    tabs = party.open_tabs()
    party.all_shout([5, 3], [first_shout, 3])
    party.end_round()
    party.all_shout([2, 3], [12, 6])
    party.inspect(party.bo(), party.ann())
    for tab in tabs { expect sheet(tab) == [[note, "taken away"], ["", ""]] }
  })
}

test "an inspector's shortfall goes when the next round begins, but what was made up stays so" {
  oysters = each(1, 12)
  play(() => {
    party = started_party(["Ann", "Bo", "Cy"], rounds: 5, has_reckoning: true)
    (bo, cy) = (party.open_tab(party.bo()), party.open_tab(party.cy()))
    for total in [7, 9] {
      party.all_shout([2, 1, 1], [total, 1, 1])
      party.end_round()
    }

    party.all_shout([3, 1, 1], [12, 1, 1])
    party.inspect(party.bo(), party.ann())
    expect sheet(bo)[0] == ["made up", "2 short", "taken away"]
    expect sheet(cy)[0] == ["", "", "taken away"]
    party.end_round()
    expect sheet(bo)[0] == ["made up", "", "taken away"]
    party.all_shout([oysters, 1, 1], [12, 1, 1])
    expect sheet(bo)[0] == ["made up", "", "taken away", ""]
    expect sheet(cy)[0] == ["", "", "taken away", ""]
  })
}

// Ann has 20 oysters from the second round on, which only Bo finds out.
test "a clean verdict tells the whole table that the shouts up to that one are made up" {
  play(() => {
    party = started_party(["Ann", "Bo", "Cy"], rounds: 5, has_reckoning: true)
    (bo, cy) = (party.open_tab(party.bo()), party.open_tab(party.cy()))
    for i, total in [12, 15, 15, 16] {
      party.all_shout([10, 1, 1], [total, 1, 1])
      if i == 1 {
        expect sheet(cy)[0] == ["", ""]
        party.inspect(party.bo(), party.ann())
      }

      party.end_round()
    }

    expect sheet(bo)[0] == ["made up", "made up", "made up", "made up"]
    expect sheet(cy)[0] == ["made up", "made up", "made up", ""]
  })
}

test "a catch takes away a prize that was made up, and not the bluff that won nothing" {
  play(() => {
    party = started_party(["Ann", "Bo"], rounds: 2, has_reckoning: true)
    (ann, bo) = (party.open_tab(party.ann()), party.open_tab(party.bo()))
    party.all_shout([5, 4], [5, 4])
    party.end_round()
    party.all_shout([1, 8], [7, 12])
    expect sheet(ann) == [["made up", ""], ["", ""]]
    party.inspect(party.bo(), party.ann())
    expect sheet(ann) == [["taken away", ""], ["", ""]]
    expect sheet(bo) == [["taken away", ""], ["", "made up"]]
  })
}

test "tied winners each have their own note" {
  play(() => {
    party = started_party(["Ann", "Bo"], rounds: 1, has_reckoning: true)
    (ann, bo) = (party.open_tab(party.ann()), party.open_tab(party.bo()))
    party.all_shout([9, 5], [9, 9])
    expect sheet(ann) == [["made up"], [""]] and sheet(bo) == [[""], ["4 short"]]
    party.end_round()
    for tab in [ann, bo] { expect sheet(tab) == [["made up"], ["forfeited"]] }
  })
}

test "a round's prize stays taken away, though its winner gets a prize back by a catch" {
  play(() => {
    party = started_party(["Ann", "Bo"], rounds: 2, has_reckoning: true)
    ann = party.open_tab(party.ann())
    party.all_shout([3, 3], [20, 3])
    party.inspect(party.bo(), party.ann())
    party.end_round()
    party.all_shout([3, 3], [20, 10])
    party.inspect(party.ann(), party.bo())
    expect sheet(ann) == [["taken away", "14 short"], ["", ""]]
    party.end_round()
    expect sheet(ann) == [["taken away", "forfeited"], ["", ""]] and party.prizes() == [1, 0]
  })
}

test "three columns of the longest notes fit on a phone" {
  play(() => {
    party = started_party(["Ann", "Bo", "Cy"], rounds: 2, has_reckoning: true)
    party.all_shout([5, 4, 2], [20, 20, 20])
    for seat in 0..3 {
      party.inspect(party.players[seat], party.players[(seat + 1) % 3])
    }

    party.end_round()
    party.all_shout([5, 4, 2], [999, 999, 999])
    ann = party.open_tab(party.ann())
    ann.resize(360, 800)
    expect sheet(ann) == [["taken away", "989 short"], ["taken away", ""], ["taken away", ""]]
    box = ann.bounding_box(css("table"))
    expect box.x + box.width <= 360.0
  })
}
