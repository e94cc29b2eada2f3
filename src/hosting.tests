import tasks
import test_tabs { css }
import server/scenarios { wait }
import ./account { joined }
import ./main { play }
import ./scenes {
  Party, finished_party, let_pages_follow, party_in_lobby, start_contest, started_party,
}
import ./board
import ./home
import ./lobby

with scenarios

test "any player can host a rematch, and the others are offered it" with test_tabs {
  play(() => {
    party = finished_party()
    (ann, cy) = (party.open_tab(party.ann()), party.open_tab(party.cy()))
    cy.click("Play again")
    let_pages_follow()
    ann.click("Join Cy's rematch")
    expect ann.address() == cy.address() and ann.has_text(css("hgroup"), "3 rounds")
    expect ann.texts(css(".list p")) == ["Cy", "Ann"]
  })
}

test "players who all ask for a rematch at once end up in one lobby" {
  play(() => {
    party = finished_party()
    codes = tasks.map_index(3, i => party.players[i].send(Server.hosting.rematch(party.code)))
    expect codes.all(code => code == codes[0])
    expect party.ann().send(Server.board.show(codes[0])).seats.size == 3
  })
}

test "a rematch that was called off can be hosted afresh" {
  play(() => {
    party = finished_party()
    party.bo().send(Server.lobby.call_off(party.bo().send(Server.hosting.rematch(party.code))))
    expect party.board(party.ann()).rematch_host is none
    _ = party.cy().send(Server.hosting.rematch(party.code))
    expect party.board(party.ann()).rematch_host == "Cy"
  })
}

test "someone removed from a rematch can't ask their way back in, or open a second one" {
  is_called_off = each(false, true)
  play(() => {
    party = finished_party()
    asking = Server.hosting.rematch(party.code)
    rematch = Party { ..party, code: party.ann().send(asking) }
    expect party.bo().send(asking) == rematch.code
    rematch.remove(party.bo())
    expect party.bo().send(asking) fails e
      and e.message == "The host has removed you from this contest."
    expect party.bo().send(Server.home.my_contests()).size == 1
    expect party.cy().send(asking) == rematch.code and rematch.names(party.ann()) == ["Ann", "Cy"]

    if is_called_off {
      party.ann().send(Server.lobby.call_off(rematch.code))
    } else {
      start_contest(party.ann(), rematch.code)
    }

    his_own = Party { ..party, code: party.bo().send(asking) }
    expect his_own.code != rematch.code and his_own.seat(party.bo()).is_host
  })
}

test "a rematch begins with nobody removed" {
  play(() => {
    (party, di) = (party_in_lobby(rounds: 1), joined("Di"))
    di.send(Server.lobby.join(party.code))
    party.remove(di)
    start_contest(party.ann(), party.code)
    party.all_shout([1, 1, 1], [1, 1, 1])
    party.end_round()
    rematch = Party { ..party, code: party.ann().send(Server.hosting.rematch(party.code)) }
    di.send(Server.lobby.join(rematch.code))
    expect rematch.names(di) == ["Ann", "Di"]
  })
}

test "there's no rematch before the end" {
  play(() => {
    party = started_party()
    expect party.ann().send(Server.hosting.rematch(party.code)) fails e
      and e.message == "Finish this contest before you ask for a rematch."
  })
}

test "a stranger can't ask for a rematch" {
  play(() => {
    asking = Server.hosting.rematch(finished_party().code)
    expect joined("Mal").send(asking) fails e and e.kind is :not_found
  })
}

test "one account can host 200 contests in a day, and no more until the next" {
  set_time_limit(2m)
  play(() => {
    party = finished_party()
    opening = Server.hosting.host(party.board(party.ann()).settings)
    for _ in 1..200 { _ = party.ann().send(opening) }

    why = "You've hosted 200 contests today. Try again tomorrow, or let a friend host."
    expect party.ann().send(opening) fails e and e.message == why
    expect party.ann().send(Server.hosting.rematch(party.code)) fails e and e.message == why
    expect party.ann().send(Server.home.my_contests()).size == 200

    // She can still play in a contest that someone else hosts.
    rematch = party.bo().send(Server.hosting.rematch(party.code))
    expect party.ann().send(Server.hosting.rematch(party.code)) == rematch
    wait(24h)
    _ = party.ann().send(opening)
  })
}
