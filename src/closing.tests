// These read the closing screen back, and compare it with figures that were worked out by hand.
import test_tabs { BrowserTab, css }
import server/scenarios
import ./main { play }
import ./moves
import ./scenes { finished_party, let_pages_follow, started_party }

with scenarios, test_tabs

test "the standings count the prizes that inspections moved" {
  play(() => {
    party = finished_party()
    tab = party.open_tab(party.cy())
    expect tab.texts(css("h1")) == ["Bo wins!"]
    expect tab.texts(css(".standings h3")) == ["1. Bo", "2. Ann", "3. Cy"]
    expect tab.texts(css(".standings .badge")) == ["2 prizes", "1 prize", "0 prizes"]
    expect tab.texts(css(".story")) == [
      "Never shouted an oyster too many.",
      "Ran ahead in 1 round, by up to 6. Never caught, and made it all up by the end.",
      "Ran ahead in 2 rounds, by up to 30. Caught once, and still owes 30 oysters.",
    ]
  })
}

test "each chart lays a player's shouts over their true count" {
  play(() => {
    party = finished_party()
    tab = party.open_tab(party.cy())
    expect tab.texts(css(".shout-label")).join(" ") == "5 15 18 10 12 14 3 8 40"
    expect tab.texts(css(".count-label")).join(" ") == "5 15 20 4 12 14 3 7 10"
    expect tab.texts(css(".tick")).join(" ") == "0 10 20 0 10 20 0 20 40"

    // In Ann's chart an oyster is 8 units tall, above a floor at 182.
    ann = ".standings > :nth-child(2)"
    expect has_shape(tab, "{ann} .count[x='76'][y='150'][height='32']")
    expect has_shape(tab, "{ann} .bluff[x='76'][y='102'][height='48']")
    expect has_shape(tab, "{ann} .shout.won[cx='100'][cy='102']")
    expect has_shape(tab, "{ann} .shout-line[x1='204'][y1='86'][x2='308'][y2='70']")
    expect tab.count(css("{ann} .bluff")) == 1 and tab.count(css("{ann} .won")) == 1
    expect tab.texts(css("{ann} .verdict[x='204']")) == ["✓"]
    expect tab.texts(css(".standings > :nth-child(3) .verdict")) == ["✗"]
  })
}

fn has_shape(tab: BrowserTab, selector: Str) -> Bool { tab.count(css(selector)) == 1 }

test "the charts and the sheet show who won each round, and mark what the reckoning moved" {
  play(() => {
    party = started_party(["Ann", "Bo"], rounds: 3, has_reckoning: true)
    for shouts in [[12, 3], [13, 6], [13, 10]] {
      party.all_shout([4, 3], shouts)
      party.end_round()
    }

    tab = party.open_tab(party.ann())
    expect tab.texts(css(".entry")) == [
      "Prize for 12 had 4 made up",
      "3 had 3",
      "Prize for 13 had 8 forfeited",
      "6 had 6 gained",
      "Prize for 13 had 12 forfeited",
      "10 had 9",
    ]

    // The rounds are at 100, 204 and 308, and an oyster is 8 units tall, above a floor at 182.
    (ann, bo) = (".standings > :nth-child(1)", ".standings > :nth-child(2)")
    expect tab.count(css("{ann} .won")) == 3 and tab.count(css("{bo} .won")) == 0
    expect tab.count(css(".chart .forfeited")) == 2 and tab.count(css(".chart .passed")) == 1
    expect tab.count(css("{ann} .forfeited[y1='71']:is([x1='197'], [x1='301'])")) == 2
    expect tab.count(css("{bo} .passed[d^='M204 127 ']")) == 1
    expect tab.has_text(css(".legend"), "Took it, then forfeited")
    expect tab.has_text(css(".legend"), "Gained at the reckoning")
  })
}

test "a tie for the most prizes is a shared win" {
  play(() => {
    party = started_party(rounds: 1)
    party.all_shout([1, 1, 1], [5, 0, 5])
    party.end_round()
    tab = party.open_tab(party.bo())
    expect tab.texts(css("h1")) == ["Ann and Cy share the win!"]
    expect tab.texts(css(".standings h3")) == ["1. Ann", "1. Cy", "3. Bo"]
  })
}

test "three who tie in the only round share the win, and the fourth player is placed fourth" {
  play(() => {
    party = started_party(["Ann", "Bo", "Cy", "Di"], rounds: 1, has_reckoning: true)
    di = party.open_tab(party.di())
    expect di.is_visible("Last round. Knives out!")
    party.all_shout([6, 7, 8, 9], [6, 6, 6, 5])
    let_pages_follow()
    expect di.is_visible("3 players tie, and each takes a prize")
    party.end_round()
    let_pages_follow()
    expect di.texts(css("h1")) == ["Ann, Bo and Cy share the win!"]
    expect di.texts(css(".standings h3")) == ["1. Ann", "1. Bo", "1. Cy", "4. Di"]
    expect di.is_visible("No prize was forfeited.")
    di.visit("/")
    expect di.texts(css(".badge")) == ["Place 4 of 4"]
  })
}

test "a player who is ready can still inspect, and the story counts both of their catches" {
  play(() => {
    party = started_party(["Ann", "Bo"], rounds: 2, has_reckoning: true)
    party.all_shout([4, 3], [9, 3])
    bo = party.open_tab(party.bo())
    bo.click("Ready for round 2")
    bo.click("Inspect Ann")
    expect party.prizes() == [0, 1] and bo.is_visible("Waiting for Ann.")

    party.ann().send(Server.moves.be_ready(party.code, 1))
    party.all_shout([4, 7], [9, 10])
    let_pages_follow()
    bo.click("Inspect Ann")
    party.end_round()
    let_pages_follow()
    expect bo.texts(css(".standings h3")) == ["1. Bo", "2. Ann"]
    expect bo.texts(css(".standings .badge")) == ["2 prizes", "0 prizes"]
    expect bo.texts(css(".story"))[1]
      == "Ran ahead in 2 rounds, by up to 5. Caught 2 times, and still owes 1 oyster."
  })
}
