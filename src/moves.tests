import tasks
import server/scenarios { kill, start }
import ./account { joined }
import ./main { play }
import ./scenes { rig_draw, started_party }

with scenarios

test "a draw can't be taken again, even after a restart" {
  play(() => {
    party = started_party()
    rig_draw(2)
    party.ann().send(Server.moves.draw(party.code, 1))
    kill()
    start([])
    expect party.ann().send(Server.moves.draw(party.code, 1)) fails e
      and e.message == "You've already shucked this round."
    expect party.seat(party.ann()).entries[0].count == 2
  })
}

test "shouts that arrive together give out one prize" {
  play(() => {
    party = started_party()
    players = party.players
    for player in players { player.send(Server.moves.draw(party.code, 1)) }
    simulate(only: [], () => {
      _ = tasks.map_index(3, i => players[i].post_call(Server.moves.shout(party.code, 1, 5 + i)))
    })

    expect party.prizes() == [0, 0, 1]
  })
}

test "of two rivals who reach for one tray, one gets the prize and the other spends nothing" {
  play(() => {
    party = started_party()
    party.all_shout([1, 1, 1], [20, 1, 1])
    (rivals, ann_id) = ([party.bo(), party.cy()], party.seat(party.ann()).id)
    simulate(only: [], () => {
      _ = tasks.map_index(2, i => rivals[i].post_call(Server.moves.inspect(party.code, 1, ann_id)))
    })

    holdings = party.board(party.ann()).seats.map(seat => (seat.prizes, seat.inspections_left))
    expect holdings[0] == (0, 2) and holdings[1..].sorted() == [(0, 2), (1, 1)]
  })
}

test "an inspection is made once, even if the server crashes or its disk fails" {
  play(() => {
    party = started_party()
    party.all_shout([1, 1, 1], [20, 1, 1])
    inspecting = Server.moves.inspect(party.code, 1, party.seat(party.ann()).id)
    same_call = party.bo().with_header("idempotency-key", "inspection")
    _ = simulate(() => same_call.post_call(inspecting))
    same_call.send(inspecting)
    expect party.seat(party.bo()).prizes == 1 and party.seat(party.bo()).inspections_left == 1
  })
}

test "an inspection that was meant for an earlier round isn't spent on this one" {
  play(() => {
    party = started_party()
    party.all_shout([1, 1, 1], [9, 1, 1])
    party.end_round()
    party.all_shout([8, 1, 1], [9, 2, 2])
    expect party.bo().send(Server.moves.inspect(party.code, 1, party.seat(party.ann()).id)) fails e
      and e.message.contains("a different point in the contest")
    expect party.seat(party.bo()).inspections_left == 2
  })
}

test "a stranger who has the code can't make a move" {
  play(() => {
    (party, mal) = (started_party(), joined("Mal"))
    expect mal.send(Server.moves.draw(party.code, 1)) fails e and e.kind is :not_found
    expect mal.send(Server.moves.shout(party.code, 1, 9)) fails e and e.kind is :not_found
    party.all_shout([1, 1, 1], [9, 1, 1])
    expect mal.send(Server.moves.inspect(party.code, 1, party.seat(party.ann()).id)) fails e
      and e.kind is :not_found
    expect mal.send(Server.moves.be_ready(party.code, 1)) fails e and e.kind is :not_found
  })
}
