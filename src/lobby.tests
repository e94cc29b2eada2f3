import tasks
import server/scenarios { anonymous }
import ./account { joined, signed_in }
import ./main { play }
import ./scenes { party_in_lobby, started_party }
import ./board

with scenarios

test "players keep the order that they sat down in, and nobody sits twice" {
  play(() => {
    party = party_in_lobby()
    party.bo.send(Server.lobby.join(party.code))
    joined("Di").send(Server.lobby.join(party.code))
    party.bo.send(Server.lobby.unseat(party.code, party.seat(party.bo).id))
    expect party.board(party.ann).seats.map(seat => copy seat.name) == ["Ann", "Cy", "Di"]
  })
}

test "only the host arranges the contest, and nobody does once it has started" {
  is_started = each(false, true)
  play(() => {
    party = if is_started { started_party() } else { party_in_lobby() }
    caller = if is_started { party.ann } else { party.bo }
    why = if is_started {
      "This contest has already started."
    } else {
      "Only the host can do that."
    }

    settings = party.board(caller).settings
    longer = Edit.of(settings, Settings { ..settings, rounds: 9 })

    expect caller.send(Server.lobby.change_settings(party.code, longer)) fails e
      and e.message == why
    expect caller.send(Server.lobby.unseat(party.code, party.seat(party.cy).id)) fails e
      and e.message == why
    expect caller.send(Server.lobby.start(party.code)) fails e and e.message == why
    expect caller.send(Server.lobby.call_off(party.code)) fails e and e.message == why
  })
}

test "the host can't leave, or start alone" {
  play(() => {
    party = party_in_lobby()
    for guest in [party.bo, party.cy] {
      party.ann.send(Server.lobby.unseat(party.code, party.seat(guest).id))
    }

    expect party.ann.send(Server.lobby.unseat(party.code, party.seat(party.ann).id)) fails e
      and e.message == "The host can't leave, but can call the contest off."
    expect party.ann.send(Server.lobby.start(party.code)) fails e
      and e.message == "You need a rival before you can start."
  })
}

test "once a contest starts, nobody leaves, and not even an admin can find it" {
  play(() => {
    party = started_party()
    expect party.bo.send(Server.lobby.unseat(party.code, party.seat(party.bo).id)) fails e
      and e.message == "This contest has already started."
    expect anonymous().send(Server.board.show(party.code)) fails e and e.kind is :signed_out
    for stranger in [joined("Mal"), signed_in("admin")] {
      expect stranger.send(Server.board.show(party.code)) fails e and e.kind is :not_found
      expect stranger.send(Server.lobby.join(party.code)) fails e and e.kind is :not_found
    }
  })
}

test "seven people race for five seats, and five get one" {
  play(() => {
    party = party_in_lobby()
    guests = List.filled_by(7, i => joined("guest{i}"))
    replies = tasks.map_index(7, i => guests[i].post_call(Server.lobby.join(party.code)))
    expect replies.count(reply => reply.contains("Every seat at this table is taken.")) == 2
    expect party.board(party.ann).seats.size == 8
  })
}
