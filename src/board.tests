// These read a round back from each player's page.
import test_tabs { css }
import server/scenarios
import ./main { play }
import ./scenes { let_pages_follow, party_in_lobby, rig_draw, started_party }
import ./moves

with scenarios, test_tabs

test "a player shucks, bluffs, and hears the shouts once they're all in" {
  play(() => {
    party = party_in_lobby()
    (ann, bo) = (party.open_tab(party.ann), party.open_tab(party.bo))
    ann.click("Start the contest")
    rig_draw(7)
    ann.click("Shuck")
    expect ann.value("Your running total") == "7" and ann.count(css(".tray .oyster")) == 7
    ann.click("One more")
    ann.click("One more")
    expect ann.is_visible("That's 2 ahead of your tray. An inspection would catch you.")
    expect ann.count(css(".bluffed")) == 2
    ann.click("Shout it!")
    expect ann.is_visible("Your shout of 9 is sealed") and ann.is_visible("Waiting for Bo and Cy.")
    expect ann.texts(css(".tally > span")) == ["7 opened", "2 to catch up"]

    let_pages_follow()
    expect bo.texts(css(".bubble")) == ["…", "…", "…"]
    expect bo.texts(css(".doing")) == ["Shout sealed", "Shucking…", "Shucking…"]
    party.draw_and_shout(party.bo, 8, 8)
    party.draw_and_shout(party.cy, 12, 3)
    let_pages_follow()
    expect bo.texts(css(".bubble")) == ["9!", "8!", "3!"] and bo.texts(css(".highest")) == ["9!"]
    expect bo.texts(css(".prizes")) == ["Prizes: 1", "Prizes: 0", "Prizes: 0"]
    expect bo.is_visible("Ann takes this round's prize")
    bo.click("Ready for round 2")
    expect bo.is_visible("Waiting for Ann and Cy.")
  })
}

test "neither the page nor the server lets a shout go down" {
  play(() => {
    party = started_party()
    party.all_shout([2, 1, 1], [10, 14, 14])
    ann = party.open_tab(party.ann)
    expect ann.is_visible("Bo and Cy tie, and each takes a prize")
    party.end_round()
    let_pages_follow()
    rig_draw(5)
    ann.click("Shuck")
    expect ann.is_visible("Round 2 of 3") and ann.is_visible("You opened 5. What's your shout?")
    expect ann.texts(css(".tally > span")) == ["7 opened", "3 to catch up"]
    expect ann.texts(css(".picks button")) == ["Hold at 10", "Top last round: 15"]
    expect ann.value("Your running total") == "10" and ann.is_disabled("One less")
    ann.type("Your running total", "9")
    expect ann.is_disabled("Shout it!")
    expect ann.is_visible("You've already shouted 10, and a shout can't go down.")
    expect party.ann.send(Server.moves.shout(party.code, 2, 9)) fails e
      and e.message == "A shouted total can never go down."
  })
}

test "a wild shout gets a second look, and is then allowed" {
  play(() => {
    party = started_party()
    ann = party.open_tab(party.ann)
    rig_draw(12)
    ann.click("Shuck")
    ann.type("Your running total", "120")
    expect ann.is_visible("No tray can hold more than 12 yet. Everyone will know.")
    expect ann.count(css(".bluffed")) == 24 and ann.is_visible("+84")
    ann.click("Shout it!")
    ann.click("Cancel")
    expect not party.seat(party.ann).has_finished
    ann.click("Shout it!")
    ann.click("Shout it anyway")
    expect ann.is_visible("Your shout of 120 is sealed")
  })
}
