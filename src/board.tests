// These read a round back from each player's page.
import test_tabs { css }
import server/scenarios { wait }
import ../share/contest { Settings }
import ./main { play }
import ./moves
import ./scenes {
  accounts_named, let_pages_follow, party_in_lobby, rig_draw, seated, start_contest, started_party,
}

with scenarios, test_tabs

test "a player shucks, bluffs, and hears the shouts once they're all in" {
  play(() => {
    party = party_in_lobby()
    (ann, bo) = (party.open_tab(party.ann()), party.open_tab(party.bo()))
    ann.click("Start the contest")
    rig_draw(7)
    ann.click("Shuck")
    expect ann.value("Your running total") == "7" and ann.count(css(".tray .oyster")) == 7
    expect ann.title().starts_with("Your move")
    ann.click("One more")
    ann.click("One more")
    expect ann.is_visible("That's 2 ahead of your tray. An inspection would catch you.")
    expect ann.count(css(".bluffed")) == 2
    ann.click("Shout it!")
    expect ann.is_visible("Your shout of 9 is sealed") and ann.is_visible("Waiting for Bo and Cy.")
    expect ann.texts(css(".tally > span")) == ["7 opened", "2 to catch up"]
    expect ann.title() == "Friday · Shout Your Oysters"

    let_pages_follow()
    expect bo.texts(css(".bubble")) == ["…", "…", "…"]
    expect bo.texts(css(".doing")) == ["Shout sealed", "Shucking…", "Shucking…"]
    party.draw_and_shout(party.bo(), 8, 8)
    party.draw_and_shout(party.cy(), 12, 3)
    let_pages_follow()
    expect bo.texts(css(".bubble")) == ["9!", "8!", "3!"] and bo.texts(css(".highest")) == ["9!"]
    expect bo.texts(css(".prizes")) == ["Prizes: 1", "Prizes: 0", "Prizes: 0"]
    expect bo.is_visible("Ann takes this round's prize")
    bo.click("Ready for round 2")
    expect bo.is_visible("Waiting for Ann and Cy.")
  })
}

test "neither the page nor the server lets a shout go down" {
  play(() => {
    party = started_party()
    party.all_shout([2, 1, 1], [10, 14, 14])
    ann = party.open_tab(party.ann())
    expect ann.is_visible("Bo and Cy tie, and each takes a prize")
    party.end_round()
    let_pages_follow()
    rig_draw(5)
    ann.click("Shuck")
    expect ann.is_visible("Round 2 of 3") and ann.is_visible("You opened 5. What's your shout?")
    expect ann.texts(css(".tally > span")) == ["7 opened", "3 to catch up"]
    expect ann.texts(css(".picks button")) == ["Hold at 10", "Top last round: 15"]
    expect ann.value("Your running total") == "10" and ann.is_disabled("One less")
    ann.type("Your running total", "9")
    expect ann.is_disabled("Shout it!")
    expect ann.is_visible("You've already shouted 10, and a shout can't go down.")
    expect party.ann().send(Server.moves.shout(party.code, 2, 9)) fails e
      and e.message == "A shouted total can never go down."
  })
}

test "a catch moves a prize, and only the two who were at the tray read its count" {
  play(() => {
    party = started_party()
    party.all_shout([7, 8, 1], [11, 8, 3])
    (ann, bo, cy) =
      (party.open_tab(party.ann()), party.open_tab(party.bo()), party.open_tab(party.cy()))
    expect not bo.is_visible("Inspect Bo")
    bo.click("Inspect Ann")
    let_pages_follow()
    expect ann.texts(css(".log li"))
      == ["Round 1: Bo caught you bluffing and took a prize (11 shouted, 7 opened)."]
    expect bo.texts(css(".log li"))
      == ["Round 1: You caught Ann bluffing and took a prize (11 shouted, 7 opened)."]
    expect cy.texts(css(".log li")) == ["Round 1: Bo caught Ann bluffing and took a prize."]
    expect cy.texts(css(".prizes")) == ["Prizes: 0", "Prizes: 1", "Prizes: 0"]
    expect cy.texts(css(".inspections"))
      == ["Inspections left: 2", "Inspections left: 1", "Inspections left: 2"]
    expect cy.count(css(".stamp.caught")) == 1 and not cy.is_visible("Inspect Ann")

    bo.click("Inspect Cy")
    expect bo.has_text(css(".log"), "You caught Cy bluffing, with no prize to take")
    expect bo.is_visible("You've used both of your inspections.")
  })
}

test "a bluffer who has caught up keeps the prize, and the sheet shows only what was seen" {
  play(() => {
    party = started_party()
    party.all_shout([2, 4, 5], [11, 4, 5])
    party.end_round()
    party.all_shout([9, 3, 8], [11, 6, 13])
    bo = party.open_tab(party.bo())
    bo.click("Inspect Ann")
    expect bo.texts(css(".log li"))
      == ["Round 2: You inspected Ann and found no bluff (11 shouted, 11 opened)."]
    expect bo.texts(css(".prizes")) == ["Prizes: 1", "Prizes: 0", "Prizes: 1"]
    expect bo.texts(css(".entry"))
      == ["Prize for 11", "4 had 4", "5", "11 had 11", "6 had 7", "Prize for 13"]
  })
}

test "a player who is beaten to a tray is told that they keep their inspection" {
  play(() => {
    party = started_party()
    party.all_shout([1, 1, 1], [9, 1, 1])
    cy = party.open_tab(party.cy())
    cy.set_network(:late_request(2s))
    cy.click("Inspect Ann")
    party.inspect(party.bo(), party.ann())
    let_pages_follow()
    expect cy.has_text(css("body"), "You keep your inspection.")
    expect party.seat(party.cy()).inspections_left == 2
  })
}

test "an inspection is spent once, whatever the network does" {
  play(() => {
    party = started_party()
    party.all_shout([1, 1, 1], [9, 1, 1])
    bo = party.open_tab(party.bo())
    bo.set_network(each(:lost_request(1), :lost_reply(1), :repeat(5s)))
    bo.click("Inspect Ann")
    wait(45s)
    expect bo.has_text(css(".turn"), "You have 1 inspection left.")
    expect not bo.has_text(css("body"), "already been inspected")
  })
}

test "the table moves on without an absent host, but not before their time is up" {
  play(() => {
    party = started_party()
    party.draw_and_shout(party.bo(), 4, 4)
    wait(20s)
    (bo, cy) = (party.open_tab(party.bo()), party.open_tab(party.cy()))
    expect bo.is_visible("Time can be called in 40 seconds.")
    expect party.bo().send(Server.moves.call_time(party.code, 1, :shouting)) fails e
      and e.message == "The others still have time."
    wait(41s)
    expect cy.is_visible("The others can now move on without you.")
    expect party.cy().send(Server.moves.call_time(party.code, 1, :shouting)) fails e
      and e.message == "Finish your own turn before you call time."
    bo.click("Call time and move on")
    expect bo.texts(css(".bubble")) == ["0!", "4!", "0!"] and bo.count(css(".countdown")) == 0
  })
}

test "a wait of ten minutes is counted in minutes, and time can be called only after it" {
  play(() => {
    settings = Settings { title: "Friday", rounds: 3, pace: :relaxed, has_reckoning: true }
    party = seated(accounts_named(["Ann", "Bo"]), settings)
    start_contest(party.ann(), party.code)
    party.draw_and_shout(party.ann(), 4, 4)
    ann = party.open_tab(party.ann())
    expect ann.is_visible("Time can be called in 10 minutes.")
    wait(9m)
    expect not ann.is_visible("Call time and move on")
    wait(62s)
    expect ann.is_visible("Call time and move on")
  })
}

test "signing out takes a player's tray off every tab" {
  play(() => {
    party = started_party()
    (table, home) = (party.open_tab(party.ann()), party.ann().open_tab("/"))
    expect table.is_visible("Your tray")
    home.click("Sign out")
    expect table.is_visible("Sign in") and not table.is_visible("Your tray")
  })
}

test "a new round leaves the last one's verdicts in the log, and its own shouts off the sheet" {
  play(() => {
    party = started_party()
    party.all_shout([1, 4, 1], [9, 4, 1])
    party.inspect(party.cy(), party.ann())
    party.end_round()
    bo = party.open_tab(party.bo())
    rig_draw(2)
    bo.click("Shuck")
    expect bo.texts(css(".picks button")) == ["Hold at 4", "The truth: 6", "Top last round: 10"]
    expect bo.is_visible("Your tray covers that. No inspection can hurt you.")
    bo.click("Top last round: 10")
    bo.click("Shout it!")
    expect bo.texts(css(".entry")) == ["Prize for 9", "4 had 4", "1"]

    party.draw_and_shout(party.ann(), 1, 9)
    party.draw_and_shout(party.cy(), 1, 2)
    let_pages_follow()
    expect bo.is_visible("You take this round's prize") and bo.is_enabled("Inspect Ann")
    expect bo.count(css(".turn li")) == 0 and bo.count(css(".log li")) == 1
  })
}

test "a shout that arrives after time was called is refused, and the player is told" {
  play(() => {
    party = started_party()
    party.draw_and_shout(party.bo(), 4, 4)
    ann = party.open_tab(party.ann())
    ann.click("Shuck")
    wait(1m)
    ann.set_network(:late_request(2s))
    ann.click("Shout it!")
    party.bo().send(Server.moves.call_time(party.code, 1, :shouting))
    let_pages_follow()
    expect ann.has_text(css("body"), "The table is at a different point in the contest.")
    expect ann.texts(css(".bubble")) == ["0!", "4!", "0!"]
  })
}

test "a tab in the background says that it's your move, before time can be called" {
  play(() => {
    party = party_in_lobby()
    bo = party.open_tab(party.bo())
    bo.hide()
    start_contest(party.ann(), party.code)
    party.draw_and_shout(party.ann(), 3, 3)
    wait(15s)
    expect bo.title() == "Your move · Friday · Shout Your Oysters"
  })
}

// Bo plays on another device, and this tab is hidden before any one of the contest's stages.
test "a hidden tab's title keeps up with a whole contest" {
  (hidden_from, pause) = (each(0..5), each(0s, 3m))
  play(() => {
    party = party_in_lobby(rounds: 2)
    tab = party.open_tab(party.bo())
    for step in 0..5 {
      if step == hidden_from { tab.hide() }
      wait(pause)
      match step {
        0 => start_contest(party.ann(), party.code)
        1 | 3 => party.all_shout([1, 1, 1], [5, 5, 5])
        else => party.end_round()
      }

      wait(15s)
      expect tab.title().starts_with("Your move") == (step < 4)
    }
  })
}
