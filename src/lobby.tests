import tasks
import test_tabs { css, open_tab }
import server/scenarios { anonymous, kill, start }
import ./account { join_by_form, joined, signed_in }
import ./board
import ./home
import ./hosting
import ./main { play }
import ./scenes { Party, let_pages_follow, party_in_lobby, start_contest, started_party }

with scenarios

test "players keep the order that they sat down in, and nobody sits twice" {
  play(() => {
    party = party_in_lobby()
    party.bo().send(Server.lobby.join(party.code))
    joined("Di").send(Server.lobby.join(party.code))
    party.bo().send(Server.lobby.unseat(party.code, party.seat(party.bo()).id))
    expect party.board(party.ann()).seats.map(seat => copy seat.name) == ["Ann", "Cy", "Di"]
  })
}

test "only the host arranges the contest, and nobody does once it has started" {
  is_started = each(false, true)
  play(() => {
    party = if is_started { started_party() } else { party_in_lobby() }
    caller = if is_started { party.ann() } else { party.bo() }
    why = if is_started {
      "This contest has already started."
    } else {
      "Only the host can do that."
    }

    settings = party.board(caller).settings
    longer = Edit.of(settings, Settings { ..settings, rounds: 9 })

    expect caller.send(Server.lobby.change_settings(party.code, longer)) fails e
      and e.message == why
    expect caller.send(Server.lobby.unseat(party.code, party.seat(party.cy()).id)) fails e
      and e.message == why
    expect caller.send(Server.lobby.let_back_in(party.code, party.seat(party.cy()).id)) fails e
      and e.message == why
    expect start_contest(caller, party.code) fails e and e.message == why
    expect caller.send(Server.lobby.call_off(party.code)) fails e and e.message == why
  })
}

test "the host can't leave, or start alone" {
  play(() => {
    party = party_in_lobby()
    for guest in [party.bo(), party.cy()] {
      party.ann().send(Server.lobby.unseat(party.code, party.seat(guest).id))
    }

    expect party.ann().send(Server.lobby.unseat(party.code, party.seat(party.ann()).id)) fails e
      and e.message == "The host can't leave, but can call the contest off."
    expect start_contest(party.ann(), party.code) fails e
      and e.message == "You need a rival before you can start."
  })
}

test "once a contest starts, nobody leaves, and not even an admin can find it" {
  play(() => {
    party = started_party()
    expect party.bo().send(Server.lobby.unseat(party.code, party.seat(party.bo()).id)) fails e
      and e.message == "This contest has already started."
    expect anonymous().send(Server.board.show(party.code)) fails e and e.kind is :signed_out
    for stranger in [joined("Mal"), signed_in("admin")] {
      expect stranger.send(Server.board.show(party.code)) fails e and e.kind is :not_found
      expect stranger.send(Server.lobby.join(party.code)) fails e and e.kind is :not_found
    }
  })
}

test "seven people race for five seats, and five get one" {
  play(() => {
    party = party_in_lobby()
    guests = List.filled_by(7, i => joined("guest{i}"))
    replies = tasks.map_index(7, i => guests[i].post_call(Server.lobby.join(party.code)))
    expect replies.count(reply => reply.contains("Every seat at this table is taken.")) == 2
    expect party.board(party.ann()).seats.size == 8
  })
}

// ## Through the page

test "a newcomer follows the host's link, makes an account and takes a seat" with test_tabs {
  play(() => {
    party = party_in_lobby()
    host = party.open_tab(party.ann())
    expect host.texts(css(".code")) == [party.code]
    host.click("Copy the link")
    link = host.copied() else ""
    expect link.starts_with("http") and link.ends_with("/contests/{party.code}")

    newcomer = open_tab("/contests/{party.code}", browser: "phone")
    join_by_form(newcomer, "Di")
    newcomer.click("Take a seat")
    expect newcomer.is_visible("You're in. Waiting for the host to start.")
    expect not newcomer.is_visible("Start the contest") and not newcomer.is_visible("Remove Bo")
    let_pages_follow()
    expect host.texts(css(".list p")) == ["Ann", "Bo", "Cy", "Di"]
  })
}

test "the host sets the rounds, and is warned if a wild shout would pay" with test_tabs {
  play(() => {
    party = party_in_lobby()
    (host, guest) = (party.open_tab(party.ann()), party.open_tab(party.bo()))
    host.click("Change settings")
    host.type("Rounds", "13")
    host.click("Save")
    expect host.is_visible("Choose from 1 to 12 rounds.")
    host.type("Rounds", "5")
    host.click("Save")
    let_pages_follow()
    expect guest.has_text(css("hgroup"), "5 rounds") and host.count(css(".alert")) == 0
    host.click("Remove Cy")
    expect host.has_text(css(".alert"), "only 2 inspections between them, so over 5 rounds")
  })
}

test "a name of 50 letters opens a lobby, which its host can't start alone and can keep"
    with test_tabs {
  play(() => {
    (ann, title) = (joined("Ann").open_tab("/"), "x".repeat(50))
    expect ann.is_checked("Closing reckoning")
    ann.type("Contest name", "{title}x")
    ann.click("Open the lobby")
    expect ann.is_visible("Name the contest in up to 50 characters.")
    ann.type("Contest name", title)
    ann.click("Open the lobby")
    expect ann.is_visible("You need a rival. Send a friend the link or the code.")
    expect ann.is_disabled("Start the contest")

    ann.click("Call off")
    ann.click("Keep it")
    ann.reload()
    expect ann.texts(css("h1")) == [title] and ann.texts(css(".list p")) == ["Ann"]
  })
}

test "a contest that's called off is gone for everyone" with test_tabs {
  play(() => {
    party = party_in_lobby()
    (host, guest) = (party.open_tab(party.ann()), party.open_tab(party.bo()))
    host.click("Call off")
    host.click("Call it off")
    let_pages_follow()
    expect host.address() == "/" and guest.has_text(css("body"), "called off")
    expect party.bo().send(Server.home.my_contests()).is_empty()
  })
}

test "a contest doesn't start with someone whom its host hasn't seen" with test_tabs {
  play(() => {
    party = party_in_lobby()
    party.cy().send(Server.lobby.unseat(party.code, party.seat(party.cy()).id))
    host = party.open_tab(party.ann())
    host.set_network(:late_request(1s))
    host.click("Start the contest")
    party.cy().send(Server.lobby.join(party.code))
    let_pages_follow()
    expect party.board(party.ann()).stage is :lobby
    expect host.has_text(css("body"), "The players have just changed.")

    // The host can see Cy now, and may start all the same.
    host.click("Start the contest")
    let_pages_follow()
    expect party.board(party.cy()).stage is :shouting
  })
}

// ## Removing a player

const removal = "The host has removed you from this contest."

test "a removed player is kept out, even after a restart" with test_tabs {
  play(() => {
    party = party_in_lobby()
    (host, bo) = (party.open_tab(party.ann()), party.open_tab(party.bo()))
    host.click("Remove Bo")
    let_pages_follow()
    expect party.bo().send(Server.lobby.join(party.code)) fails e and e.message == removal
    expect bo.is_visible(removal) and not bo.is_visible("Take a seat")

    kill()
    start([])
    expect party.bo().send(Server.lobby.join(party.code)) fails e and e.message == removal
    host.click("Start the contest")
    let_pages_follow()
    expect host.texts(css(".name")) == ["You", "Cy"]
    expect party.bo().send(Server.lobby.join(party.code)) fails e and e.kind is :not_found
  })
}

test "a removed player who comes back while Start is on its way doesn't hold it up" with test_tabs {
  play(() => {
    party = party_in_lobby()
    host = party.open_tab(party.ann())
    host.click("Remove Cy")
    host.set_network(:late_request(1s))
    host.click("Start the contest")
    expect party.cy().send(Server.lobby.join(party.code)) fails e and e.message == removal
    let_pages_follow()
    expect host.texts(css(".name")) == ["You", "Bo"]
  })
}

test "a removed player is told so even if the table is full" with test_tabs {
  play(() => {
    party = party_in_lobby()
    party.remove(party.bo())
    for i in 0..6 { joined("guest{i}").send(Server.lobby.join(party.code)) }
    expect party.bo().send(Server.lobby.join(party.code)) fails e and e.message == removal
    expect party.open_tab(party.bo()).texts(css(".alert")) == [removal]
  })
}

test "giving up a seat isn't a removal, and a removal holds for one lobby" {
  play(() => {
    party = party_in_lobby()
    bo_id = party.seat(party.bo()).id
    party.bo().send(Server.lobby.unseat(party.code, bo_id))
    party.ann().send(Server.lobby.unseat(party.code, bo_id))
    expect party.board(party.ann()).removed.is_empty()
    party.bo().send(Server.lobby.join(party.code))
    party.remove(party.bo())

    // A "Give up my seat" that arrives late doesn't undo the removal.
    party.bo().send(Server.lobby.unseat(party.code, bo_id))
    expect party.bo().send(Server.lobby.join(party.code)) fails e and e.message == removal

    other_code = party.ann().send(Server.hosting.host(party.board(party.ann()).settings))
    party.bo().send(Server.lobby.join(other_code))
    expect Party { ..party, code: other_code }.names(party.ann()) == ["Ann", "Bo"]
  })
}

test "a player who keeps asking for a seat while they're being removed ends up without one" {
  play(() => {
    party = party_in_lobby()
    removing = Server.lobby.unseat(party.code, party.seat(party.bo()).id)
    _ = tasks.map_index(7, i => {
      if i == 3 {
        party.ann().post_call(removing)
      } else {
        party.bo().post_call(Server.lobby.join(party.code))
      }
    })

    expect party.names(party.ann()) == ["Ann", "Cy"] and party.board(party.bo()).you_are_removed
  })
}

test "only the host sees who was removed, and can let them take a seat again" with test_tabs {
  play(() => {
    party = party_in_lobby()
    letting_in = Server.lobby.let_back_in(party.code, party.seat(party.bo()).id)
    (host, bo, cy) =
      (party.open_tab(party.ann()), party.open_tab(party.bo()), party.open_tab(party.cy()))
    expect not host.has_text(css("main"), "Removed")
    host.click("Remove Bo")
    let_pages_follow()
    expect host.texts(css(".removed p")) == ["Bo"]
    expect not cy.has_text(css("main"), "Removed") and not bo.has_text(css("main"), "Removed")
    for other in [party.bo(), party.cy()] {
      expect party.board(other).removed.is_empty()
      expect other.send(letting_in) fails e and e.message == "Only the host can do that."
    }

    host.click("Let back in: Bo")
    let_pages_follow()
    expect host.texts(css(".list p")) == ["Ann", "Cy"] and not bo.is_visible(removal)
    bo.click("Take a seat")
    expect party.names(party.ann()) == ["Ann", "Cy", "Bo"]
  })
}

test "letting one player back in leaves the others out, and the list goes at the start" {
  play(() => {
    party = party_in_lobby(["Ann", "Bo", "Cy", "Di"])
    for player in [party.bo(), party.di(), party.cy()] { party.remove(player) }
    letting_in = Server.lobby.let_back_in(party.code, party.board(party.ann()).removed[0].id)
    for _ in 0..2 { party.ann().send(letting_in) }
    expect party.board(party.ann()).removed.map(player => copy player.name) == ["Di", "Cy"]
    expect party.di().send(Server.lobby.join(party.code)) fails e and e.message == removal

    party.bo().send(Server.lobby.join(party.code))
    start_contest(party.ann(), party.code)
    expect party.board(party.ann()).removed.is_empty()
  })
}
