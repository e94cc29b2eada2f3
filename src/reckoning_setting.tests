// Turning the closing reckoning on or off, and the screens that say whether a contest has one.
import calls { Edit }
import test_tabs { BrowserTab, css, open_tab }
import server/scenarios
import ../share/contest { Settings }
import ./account { joined }
import ./board
import ./hosting
import ./lobby
import ./main { play }
import ./moves
import ./scenes { let_pages_follow, started_party }

with scenarios, test_tabs

const notice = "Ends with a closing reckoning"

fn mentions_reckoning(tab: BrowserTab) -> Bool { tab.has_text(css("main"), "reckoning") }

test "the form has it on, and only the host turns it off, in the lobby and for the rematch too" {
  play(() => {
    (ann, guest) = (joined("Ann"), joined("guest", shown_as: "you"))
    host_tab = ann.open_tab("/")
    expect host_tab.is_checked("Closing reckoning")
    host_tab.click("Open the lobby")
    code = copy host_tab.texts(css(".code"))[0]
    guest_tab = guest.open_tab("/contests/{code}")
    guest_tab.click("Take a seat")
    let_pages_follow()
    for tab in [host_tab, guest_tab] {
      expect tab.texts(css(".list p")) == ["Ann", "you (2)"]
      expect tab.has_text(css("hgroup"), "5 rounds") and tab.has_text(css("hgroup"), notice)
      expect tab.has_text(css("main"), "This contest ends with a closing reckoning.")
      expect tab.count(css(".alert")) == 0
    }

    host_tab.click("Change settings")
    host_tab.click("Closing reckoning")
    host_tab.click("Save")
    let_pages_follow()
    expect host_tab.has_text(css(".alert"), "a wild shout could pay")
    expect host_tab.has_text(css(".alert"), "turn on the closing reckoning")
    expect not mentions_reckoning(guest_tab)

    off = ann.send(Server.board.show(code)).settings
    turning_on =
      Server.lobby.change_settings(code, Edit.of(off, Settings { ..off, has_reckoning: true }))
    expect guest.send(turning_on) fails e and e.message == "Only the host can do that."
    host_tab.click("Start the contest")
    expect ann.send(turning_on) fails e and e.message == "This contest has already started."
    expect host_tab.is_visible("Round 1 of 5") and not mentions_reckoning(host_tab)

    for round in 1..=5 {
      for player in [ann, guest] {
        player.send(Server.moves.draw(code, round))
        player.send(Server.moves.shout(code, round, 999))
      }

      for player in [ann, guest] { player.send(Server.moves.be_ready(code, round)) }
    }

    rematch = guest.send(Server.hosting.rematch(code))
    expect not guest.send(Server.board.show(rematch)).settings.has_reckoning
  })
}

test "the round screen says that there's a reckoning, and the rematch has one too" {
  play(() => {
    party = started_party(rounds: 1, has_reckoning: true)
    bo = party.open_tab(party.bo())
    expect bo.is_visible(notice)
    expect bo.has_text(css("main"), "This contest ends with a closing reckoning.")
    party.all_shout([1, 1, 1], [1, 1, 1])
    party.end_round()
    let_pages_follow()
    bo.click("Play again")
    expect bo.has_text(css("hgroup"), notice)
  })
}

test "outside a contest, the rules give the reckoning as the host's choice" {
  play(() => {
    for tab in [open_tab("/", browser: "phone"), joined("Ann").open_tab("/")] {
      expect tab.has_text(
        css("main"),
        "Unless the host turns it off, a contest ends with a closing",
      )
    }
  })
}
